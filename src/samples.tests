// Inputs that several modules' tests share.
import ./intake
import ./season { Season }

pub const small: [u8] = embed "../examples/small.json"

pub fn small_season() -> Season { Season.of(intake.parse(small)) }
