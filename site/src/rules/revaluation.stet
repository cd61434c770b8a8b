// Setting stamps' values to a percentage of what they are now.
import ./lots { Stamp }
import ./money { Pence }

pub type Percent = Int where 1 <= it <= 1000

// `set` is a position in the club's sets, or none for all the stamps.
pub data Revaluation { set: Int?, percent: Percent }

// This stamp would be worth more than the list can hold.
pub data TooLarge { stamp: Stamp }

// Reads "40" or "40%". A sign is refused, since "+50" could mean half as much again.
pub fn read_percent(text: Str) -> Percent? {
  Percent.of(try text.trim().trim_suffix("%").trim().parse_digits(10))
}

// Half a penny goes up, and a stamp that's worth something keeps at least a penny.
pub fn percent_of(value: Pence, percent: Percent) -> Int {
  if value == 0 { 0 } else { max(1, (value * percent + 50) / 100) }
}

pub fn is_chosen(stamp: Stamp, set: Int?) -> Bool { set is none or set == stamp.set }

pub fn worth_of(stamps: [Stamp], set: Int?) -> Int {
  stamps.filter(stamp => is_chosen(stamp, set)).sum(stamp => stamp.value)
}

// The stamps as they will be. They keep their old lots' ids until the list is read again.
pub fn Revaluation.applied_to(self, stamps: [Stamp]) -> List<Stamp> {
  var revalued = List<Stamp>()
  for stamp in stamps {
    pence = if is_chosen(stamp, @set) { percent_of(stamp.value, @percent) } else { stamp.value }
    revalued.push(Stamp { ..stamp, value: Pence.of(pence) else fail TooLarge { stamp } })
  }

  revalued
}
