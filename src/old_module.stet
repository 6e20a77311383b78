// The port to the old Python module, legacy/admissions.py. old_module.py answers it.
import big
import glue
import ./intake { Intake }

// Python's integers have no limit, and a weighted sum may not fit in an Int.
pub data Ranked { number: Int, points: big.Integer }

// A general place has no category.
pub data Enrollment { number: Int, program: Text, category: Text? }

pub port OldModule {
  // Each program's applicants, best first.
  rank(intake: Intake) readonly within forever -> ok(List<List<Ranked>>) | failed(glue.LibraryError)

  // Who has which place after the last vacancy round.
  fill_vacancies(intake: Intake) readonly within forever
    -> ok(List<Enrollment>) | failed(glue.LibraryError)
}
