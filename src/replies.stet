// Where an applicant stands between two rounds, and which of their choices that leaves open.

pub table Reply | cell: Str {
  empty         | ""
  accept        | "accept"
  decline       | "decline"
  withdraw      | "withdraw"
}

// What a sheet says of one applicant. `offer` and `declined` are programs. The defaults are how
// everyone stands before the first round.
pub data Entry { offer: Size? = none, reply: Reply = :empty, declined: Size? = none }

// Both programs are choices, and the first is wanted more.
pub spec fn is_above(choices: [Size], one: Size, other: Size) -> Bool {
  choices.find(one) is some(earlier) and choices.find(other) is some(later) and earlier < later
}

pub spec fn Entry.fits(self, choices: [Size]) -> Bool {
  (if @declined is some(declined) { choices.has(declined) })
    and if @offer is some(offer) {
      choices.has(offer) and if @declined is some(declined) { is_above(choices, offer, declined) }
    } else {
      @reply is :empty | :withdraw
    }
}

pub spec fn Entry.holds(self, program: Size) -> Bool {
  @offer == program and @reply is :accept | :empty
}

pub spec fn Entry.leaves_open(self, choices: [Size], program: Size) -> Bool {
  match @reply {
    :accept => @offer == program
    :decline => @offer is some(offer) and is_above(choices, program, offer)
    :withdraw => false
    :empty => if @offer is some(offer) {
      program == offer or is_above(choices, program, offer)
    } else if @declined is some(declined) {
      is_above(choices, program, declined)
    } else {
      choices.has(program)
    }
  }
}

// The list has just the open choices, in their original order.
pub spec fn Entry.are_open_choices(self, choices: [Size], open: [Size]) -> Bool {
  (every program in open { choices.has(program) and @leaves_open(choices, program) })
    and (every program in choices {
      if @leaves_open(choices, program) { open.has(program) }
    })
    and every later in 0..open.size {
      every earlier in 0..later { is_above(choices, open[earlier], open[later]) }
    }
}

// The program that the applicant has been promised, and hasn't given up.
pub fn Entry.held_offer(self) -> Size? {
  match @reply {
    :accept | :empty => @offer
    :decline | :withdraw => none
  }
}

pub fn Entry.open_choices(self, choices: [Size]) -> List<Size> {
  proved require choices.all_distinct(program => program) and @fits(choices)
  claim @are_open_choices(choices, result)
  claim self != (Entry {}) or result == choices

  if @reply == :withdraw { return [] }
  offer = @offer else return above(choices, @declined else return choices)
  if @reply == :accept { return [offer] }
  if @reply == :decline { above(choices, offer) } else { above(choices, offer) + [offer] }
}

fn above(choices: [Size], program: Size) -> List<Size> {
  choices[..choices.find(program) else panic("an entry names only the applicant's choices")]
}

// The entry for the next sheet, after a round that gave the applicant this program.
pub fn Entry.next(self, offer: Size?) -> Entry {
  if @reply == :decline { Entry { offer, declined: @offer } } else { Entry { ..self, offer } }
}
