test as_printed {
  "Ana"         => "Ana"
  "Costa, Cléo" => "Costa, Cléo"
  "=Ana"        => "'=Ana"
  "a;=b"        => "a;'=b"
}
