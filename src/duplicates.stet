// Finds those who may have applied twice. They might be namesakes, so this only leads to a warning.
import ./intake { Applicant, Name, Whole }

// Both are positions in the intake.
pub data Duplicate { first: Size, later: Size }

spec fn are_alike(one: Applicant, other: Applicant) -> Bool {
  one.name == other.name and one.scores == other.scores
}

// The list has just those who are like an earlier applicant, once each and in the intake's order,
// and pairs each with the first such applicant.
pub spec fn are_duplicates(applicants: [Applicant], found: [Duplicate]) -> Bool {
  (every each in found {
    each.first < each.later < applicants.size
      and are_alike(applicants[each.first], applicants[each.later])
      and every earlier in 0..each.first {
        not are_alike(applicants[earlier], applicants[each.later])
      }
  })
    and (every later in 0..applicants.size {
      every earlier in 0..later {
        if are_alike(applicants[earlier], applicants[later]) {
          any each in found { each.later == later }
        }
      }
    })
    and every later in 0..found.size {
      every earlier in 0..later { found[earlier].later < found[later].later }
    }
}

pub fn find_duplicates(applicants: [Applicant]) -> List<Duplicate> {
  claim are_duplicates(applicants, result)

  var firsts = Map<Identity, Size>(), found = List<Duplicate>()
  for later, applicant in applicants {
    invariant are_duplicates(applicants[..later], found)
    invariant every known, first in firsts {
      first < later
        and known.describes(applicants[first])
        and every earlier in 0..first { not known.describes(applicants[earlier]) }
    }

    invariant every earlier in 0..later {
      any known, _ in firsts { known.describes(applicants[earlier]) }
    }

    identity = Identity.of(applicant)
    prove every known, _ in firsts {
      if known.describes(applicant) { known == identity }
    } by {
      identity_is_unique(applicant, known, identity)
    }

    prove every earlier in 0..later {
      identity.describes(applicants[earlier]) == are_alike(applicants[earlier], applicant)
    }

    if firsts.get(identity) is some(first) {
      found.push(Duplicate { first, later })
    } else {
      firsts[identity] = later
    }
  }

  found
}

// A Map can't be a key, so the scores are listed in the order of their subjects' names.
data Identity { name: Name, subjects: List<Name>, scores: List<Whole> }

spec fn Identity.describes(self, applicant: Applicant) -> Bool {
  @name == applicant.name
    and @subjects.strictly_sorted((one, other) => one < other)
    and @scores.size == @subjects.size
    and (every at, subject in @subjects { applicant.scores.get(subject) == @scores[at] })
    and every subject, _ in applicant.scores { @subjects.has(subject) }
}

fn Identity.of(applicant: Applicant) -> Identity {
  claim result.describes(applicant)

  subjects = applicant.scores.keys().sorted()
  scores = subjects.map(subject => applicant.scores[subject])
  Identity { name: applicant.name, subjects, scores }
}

proof fn identity_is_unique(applicant: Applicant, one: Identity, other: Identity) {
  require one.describes(applicant), other.describes(applicant)
  claim one == other

  same_members_sorted(one.subjects, other.subjects, (a, b) => a < b)
}
