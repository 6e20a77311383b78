// Inputs that several modules' tests share.
import ./intake
import ./market { Application, Market, Quota }
import ./ranking { Ranking }
import ./season { Season }

pub const small: [u8] = embed "../examples/small.json"

pub fn small_season() -> Season { Season.of(intake.parse(small)) }

// A small generated market, with few enough values that applicants often compete. Its quotas are as
// if the `categories` list had rural and then veteran.
pub type UpToTwo = Int where 0 <= it <= 2
pub data Places { general: UpToTwo, rural: UpToTwo, veteran: UpToTwo }
pub data Person { is_rural: Bool, is_veteran: Bool, choices: List<UpToTwo>, points: [u8; 3] }
pub data World { programs: [Places; 3], people: List<Person> }

pub fn World.market(self, minimums: [u8; 3] = [0; 3]) -> Market {
  var quotas = List<Quota>(), rankings = List<Ranking>()
  for program, places in @programs {
    quotas.push(Quota { program, category: none, places: places.general })
    quotas.push(Quota { program, category: "rural", places: places.rural })
    quotas.push(Quota { program, category: "veteran", places: places.veteran })

    var order = List<Size>()
    for at, person in @people {
      if person.choices.has(program) { order.push(at) }
    }

    order.sort_by(at => -Int(@people[at].points[program]))
    below_minimum = Set.of(order.filter(at => @people[at].points[program] < minimums[program]))
    rankings.push(Ranking.of(order, below_minimum) else panic("nobody is listed twice"))
  }

  applications = @people.map(person => person.application())
  Market.of(quotas, applications, rankings) else panic("the rankings come from the choices")
}

fn Person.application(self) -> Application {
  var categories = List<intake.Name>(), choices = List<Size>()
  if @is_rural { categories.push("rural") }
  if @is_veteran { categories.push("veteran") }
  for program in @choices {
    if not choices.has(program) { choices.push(program) }
  }

  Application { categories, choices }
}
