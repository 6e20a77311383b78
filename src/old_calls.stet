// Calls the old module, and turns each way for a call to go wrong into one failure.
import glue
import tasks
import ./intake { Intake }
import ./old_module { Enrollment, OldModule, Ranked }

pub data OldModuleError { message: Text }

pub fn rank(intake: Intake) -> List<List<Ranked>> {
  match contain_crash(() => OldModule.rank(intake)) {
    :ok(ranked) => ranked
    :failed(error) => fail failed_call(error)
    :timed_out | :canceled | :malformed => fail failed_call(none)
  }
}

pub fn fill_vacancies(intake: Intake) -> List<Enrollment> {
  match contain_crash(() => OldModule.fill_vacancies(intake)) {
    :ok(enrollments) => enrollments
    :failed(error) => fail failed_call(error)
    :timed_out | :canceled | :malformed => fail failed_call(none)
  }
}

// Each operation's result has a type of its own, so the calls can share this but not their `match`.
fn failed_call(raised: glue.LibraryError?) -> OldModuleError {
  OldModuleError { message: raised.map(error => "failed: {error.message}") else "gave no answer" }
}

// A call of the old module panics if Python's process dies, as it may when memory runs out.
fn contain_crash<R: Copy + Owned>(call: concurrent fn() -> R) -> R {
  tasks.isolated(call) catch tasks.StopReport(stop) {
    message = if stop.reason == :panic { "crashed" } else { "couldn't be called: {stop}" }
    fail OldModuleError { message }
  }
}
