// One program's order of merit. An applicant is a position in the intake, and rank 0 is the best.

pub type Ranking {
  pub readonly order: List<Size>,
  pub readonly below_minimum: Set<Size>,  // those with too few points, who still keep their ranks
  ranks: Map<Size, Size>,
}
  // The index agrees with the order, so nobody is ranked twice.
  claim every rank, applicant in @order { @ranks.get(applicant) == rank }
  claim every applicant, rank in @ranks { @order.get(rank) == applicant }

// Returns none if someone is ranked twice.
pub fn Ranking.of(take order: List<Size>, take below_minimum: Set<Size> = Set()) -> Ranking? {
  claim (result is not none) == (old order).all_distinct(applicant => applicant)
  claim if result is some(ranking) {
    ranking.order == old order and identical(ranking.below_minimum, old below_minimum)
  }

  var ranks = Map<Size, Size>()
  for rank, applicant in order {
    invariant every each, earlier in ranks { earlier < rank and order[earlier] == each }

    if ranks.has(applicant) { return none }
    ranks[applicant] = rank
  }

  Ranking { order, below_minimum, ranks }
}

pub fn Ranking.has(self, applicant: Size) -> Bool {
  claim result == @order.has(applicant)

  @ranks.has(applicant)
}

// The number of applicants who are ahead of this one.
pub spec fn Ranking.position(self, applicant: Int) -> Int {
  @order.find_where(each => each == applicant) else @order.size
}

// Someone who didn't apply is behind everyone who did. That only matters in judging a faulty
// outcome.
pub fn Ranking.rank_of(self, applicant: Size) -> Size {
  claim result == @position(applicant)
  claim if @order.has(applicant) { result < @order.size and @order[result] == applicant }

  @ranks.get(applicant) else @order.size
}

expect Ranking.of([2, 0, 1])?.rank_of(1) == 2
expect Ranking.of([2, 0, 1])?.rank_of(7) == 3
expect Ranking.of([2, 0, 2]) is none
