// How full each quota is in an outcome, and how far down its ranking it went.
import ./market { Market }
import ./rules { Admission, is_outcome, places_filled }

// `rank` is that of the lowest-ranked applicant who holds a place, if anyone does.
pub data Cutoff { filled: Size, rank: Size? }

// Someone of this rank holds one of the quota's places, and nobody ranked lower does.
pub spec fn is_cutoff(market: Market, outcome: [Admission], quota: Int, rank: Int) -> Bool {
  require 0 <= quota < market.quotas.size

  (any held in outcome {
    held.quota == quota and market.rank(held.applicant, quota) == rank
  })
    and every held in outcome {
      if held.quota == quota { market.rank(held.applicant, quota) <= rank }
    }
}

pub spec fn are_cutoffs(market: Market, outcome: [Admission], cutoffs: [Cutoff]) -> Bool {
  cutoffs.size == market.quotas.size and every quota, cutoff in cutoffs {
    cutoff.filled == places_filled(outcome, quota)
      and if cutoff.rank is some(rank) {
        is_cutoff(market, outcome, quota, rank)
      } else {
        cutoff.filled == 0
      }
  }
}

// Returns each quota's cutoff.
pub fn find_cutoffs(market: Market, outcome: [Admission]) -> List<Cutoff> {
  proved require is_outcome(market, outcome)
  claim are_cutoffs(market, outcome, result)

  var cutoffs = List.filled(market.quotas.size, Cutoff { filled: 0, rank: none })
  for at, held in outcome {
    invariant are_cutoffs(market, outcome[..at], cutoffs)

    rank = market.rank_of(held.applicant, held.quota)
    edit cutoff = cutoffs[held.quota]
    cutoff.filled += 1
    cutoff.rank = max(rank, cutoff.rank else rank)
  }

  cutoffs
}
