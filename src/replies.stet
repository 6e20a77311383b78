// Where an applicant stands between two rounds, and which of their choices that leaves open.

pub table Reply | cell: Str {
  empty         | ""
  accept        | "accept"
  decline       | "decline"
  withdraw      | "withdraw"
}

// What a sheet says of one applicant. `offer` and `declined` are programs. The defaults are how
// everyone stands before the first round.
pub data Entry { offer: Size? = none, reply: Reply = :empty, declined: Size? = none }

// The program that the applicant has been promised, and hasn't given up.
pub fn Entry.held_offer(self) -> Size? {
  match @reply {
    :accept | :empty => @offer
    :decline | :withdraw => none
  }
}

pub fn Entry.open_choices(self, choices: [Size]) -> List<Size> {
  if @reply == :withdraw { return [] }
  offer = @offer else return above(choices, @declined else return choices)
  if @reply == :accept { return [offer] }
  if @reply == :decline { above(choices, offer) } else { above(choices, offer) + [offer] }
}

fn above(choices: [Size], program: Size) -> List<Size> {
  choices[..choices.find(program) else panic("an entry names only the applicant's choices")]
}

// The entry for the next sheet, after a round that gave the applicant this program.
pub fn Entry.next(self, offer: Size?) -> Entry {
  if @reply == :decline { Entry { offer, declined: @offer } } else { Entry { ..self, offer } }
}
