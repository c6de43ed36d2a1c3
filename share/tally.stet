// An institute's figures, for a month or for several.
import fields

// `days` are days of membership, and the others are points.
pub data Tally { days: Int = 0, earned: Int = 0, share: Int = 0 }

pub Tally is fields.Fields

// This is negative for an institute that's behind.
pub fn Tally.balance(self) -> Int { @earned - @share }

pub fn total(tallies: [Tally]) -> Tally {
  Tally {
    days: tallies.sum(it => it.days),
    earned: tallies.sum(it => it.earned),
    share: tallies.sum(it => it.share),
  }
}
