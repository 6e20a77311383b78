// Who wants what, who may have it, and who is ahead of whom. Programs, quotas and applicants are
// referred to by their positions.
import ./intake { Name, Whole }
import ./ranking { Ranking }

// The places of one kind in one program. They're general places if there's no category.
pub data Quota { program: Size, category: Name?, places: Whole }

// `choices` has programs, from the most wanted to the least.
pub data Application { categories: List<Name>, choices: List<Size> }
  where every later in 0..choices.size {
    every earlier in 0..later { choices[earlier] != choices[later] }
  }

pub type Market {
  pub readonly quotas: List<Quota>,
  pub readonly applications: List<Application>,  // by applicant
  pub readonly rankings: Frozen<List<Ranking>>,  // by program, and shared with a narrowed market
  program_quotas: List<List<Size>>,
}
  claim are_consistent(@quotas, @applications, @rankings)
  claim every ranking in @rankings {
    every applicant in ranking.order { applicant < @applications.size }
  }
  claim @program_quotas.size == @rankings.size and is_grouping(@program_quotas, @quotas)

// Every program that's named exists, and ranks everyone who chose it.
pub spec fn are_consistent(
  quotas: [Quota],
  applications: [Application],
  rankings: [Ranking],
) -> Bool {
  (every quota in quotas { quota.program < rankings.size })
    and every applicant, application in applications {
      every program in application.choices {
        program < rankings.size and rankings[program].order.has(applicant)
      }
    }
}

pub spec fn ranks_only_applicants(rankings: [Ranking], applications: [Application]) -> Bool {
  every program, ranking in rankings {
    every applicant in ranking.order {
      applicant < applications.size and applications[applicant].choices.has(program)
    }
  }
}

// Each program's group has all of its quotas in order, and no others.
spec fn is_grouping(groups: [List<Size>], quotas: [Quota]) -> Bool {
  (every at, quota in quotas {
    quota.program < groups.size and groups[quota.program].has(at)
  })
    and every program, group in groups {
      is_ascending(group)
        and every at in group { at < quotas.size and quotas[at].program == program }
    }
}

pub spec fn is_ascending(positions: [Size]) -> Bool {
  every later in 0..positions.size {
    every earlier in 0..later { positions[earlier] < positions[later] }
  }
}

// Returns none unless each program ranks exactly those who chose it.
pub fn Market.of(
  take quotas: List<Quota>,
  take applications: List<Application>,
  take rankings: List<Ranking>,
) -> Market? {
  claim (result is not none)
    == (are_consistent(old quotas, old applications, old rankings)
      and ranks_only_applicants(old rankings, old applications))
  claim if result is some(market) {
    market.quotas == old quotas
      and market.applications == old applications
      and identical(market.rankings.value, old rankings)
  }

  if quotas.any(quota => quota.program >= rankings.size) { return none }
  if not ranks_every_choice(rankings, applications) or ranks_a_stranger(rankings, applications) {
    return none
  }

  program_quotas = group_by_program(quotas, rankings.size)
  Market { quotas, applications, rankings: Frozen.of(rankings), program_quotas }
}

// The same market, where each applicant wants only some of their choices. The rankings stay whole,
// so a rank still counts those who no longer want the program.
pub fn Market.narrowed_to(self, take applications: List<Application>) -> Market {
  proved require applications.size == @applications.size
  proved require every applicant, application in applications {
    every program in application.choices { @applications[applicant].choices.has(program) }
  }

  claim result.quotas == @quotas and identical(result.rankings, @rankings)
  claim result.applications == old applications

  Market { ..self, applications }
}

fn ranks_every_choice(rankings: [Ranking], applications: [Application]) -> Bool {
  for applicant, application in applications {
    if not application.choices.all(
      program => program < rankings.size and rankings[program].has(applicant)
    ) {
      return false
    }
  }

  true
}

fn ranks_a_stranger(rankings: [Ranking], applications: [Application]) -> Bool {
  for program, ranking in rankings {
    for applicant in ranking.order {
      application = applications.get(applicant) else return true
      if not application.choices.has(program) { return true }
    }
  }

  false
}

fn group_by_program(quotas: [Quota], programs: Size) -> List<List<Size>> {
  proved require every quota in quotas { quota.program < programs }
  claim result.size == programs and is_grouping(result, quotas)

  var groups = List.filled(programs, List<Size>())
  for at, quota in quotas { groups[quota.program].push(at) }

  groups
}

// The applicant chose the quota's program, has reached that program's minimum, and is in the
// quota's category if it has one.
pub spec fn Market.is_eligible(self, applicant: Int, quota: Int) -> Bool {
  0 <= applicant < @applications.size
    and 0 <= quota < @quotas.size
    and @applications[applicant].choices.has(@quotas[quota].program)
    and not @rankings[@quotas[quota].program].below_minimum.has(applicant)
    and if @quotas[quota].category is some(category) {
      @applications[applicant].categories.has(category)
    }
}

pub fn Market.misses_minimum(self, applicant: Size, program: Size) -> Bool {
  require program < @rankings.size

  @rankings[program].below_minimum.has(applicant)
}

pub fn Market.may_take(self, applicant: Size, quota: Size) -> Bool {
  require applicant < @applications.size, quota < @quotas.size
  claim result == @is_eligible(applicant, quota)

  application = @applications[applicant]
  application.choices.has(@quotas[quota].program)
    and @quotas[quota].is_open_to(application)
    and not @misses_minimum(applicant, @quotas[quota].program)
}

// Where the program is among the applicant's choices. 0 is the first choice.
pub spec fn Market.program_preference(self, applicant: Int, program: Size) -> Int {
  require 0 <= applicant < @applications.size

  choices = @applications[applicant].choices
  choices.find(program) else choices.size
}

// Applicants prefer programs, and not kinds of place.
pub spec fn Market.preference(self, applicant: Int, quota: Int) -> Int {
  require 0 <= applicant < @applications.size, 0 <= quota < @quotas.size

  @program_preference(applicant, @quotas[quota].program)
}

// Whether the applicant wants one quota's program more than another's.
pub fn Market.prefers(self, applicant: Size, quota: Size, other: Size) -> Bool {
  require applicant < @applications.size, quota < @quotas.size, other < @quotas.size
  claim result == (@preference(applicant, quota) < @preference(applicant, other))

  choices = @applications[applicant].choices
  wanted = choices.find(@quotas[quota].program) else return false
  wanted < (choices.find(@quotas[other].program) else return true)
}

// An applicant tries programs in the order of their choices, and one program's quotas in its order.
pub spec fn Market.tries_before(self, applicant: Int, quota: Int, other: Int) -> Bool {
  require 0 <= applicant < @applications.size, 0 <= quota < @quotas.size, 0 <= other < @quotas.size

  @preference(applicant, quota) < @preference(applicant, other)
    or (@preference(applicant, quota) == @preference(applicant, other) and quota < other)
}

// Where the quota's program ranks the applicant. 0 is the best.
pub spec fn Market.rank(self, applicant: Int, quota: Int) -> Int {
  require 0 <= quota < @quotas.size

  @rankings[@quotas[quota].program].position(applicant)
}

pub fn Market.rank_of(self, applicant: Size, quota: Size) -> Size {
  require quota < @quotas.size
  claim result == @rank(applicant, quota)

  @rankings[@quotas[quota].program].rank_of(applicant)
}

// The quotas that an applicant is eligible for, in the order that they try them.
pub fn Market.options(self, applicant: Size) -> List<Size> {
  require applicant < @applications.size
  claim @are_options(applicant, result)

  var options = List<Size>()
  for at, program in @applications[applicant].choices {
    invariant every quota in options {
      @is_eligible(applicant, quota) and @preference(applicant, quota) < at
    }

    if not @misses_minimum(applicant, program) { options += @options_in(applicant, program) }
  }

  options
}

// An applicant's options in one of their choices, whose minimum they've reached.
pub fn Market.options_in(self, applicant: Size, program: Size) -> List<Size> {
  proved require applicant < @applications.size and @applications[applicant].choices.has(program)
  proved require not @rankings[program].below_minimum.has(applicant)
  claim @are_options_in(applicant, program, result)

  @program_quotas[program].filter(quota => @quotas[quota].is_open_to(@applications[applicant]))
}

fn Quota.is_open_to(self, application: Application) -> Bool {
  application.categories.has(@category else return true)
}

pub spec fn Market.are_options(self, applicant: Int, options: [Size]) -> Bool {
  (every quota in options { @is_eligible(applicant, quota) })
    and (every quota in 0..@quotas.size {
      if @is_eligible(applicant, quota) { options.has(quota) }
    })
    and every later in 0..options.size {
      every earlier in 0..later { @tries_before(applicant, options[earlier], options[later]) }
    }
}

pub spec fn Market.are_options_in(self, applicant: Int, program: Size, options: [Size]) -> Bool {
  (every quota in options {
    @is_eligible(applicant, quota) and @quotas[quota].program == program
  })
    and (every quota in 0..@quotas.size {
      if @is_eligible(applicant, quota) and @quotas[quota].program == program { options.has(quota) }
    })
    and is_ascending(options)
}
