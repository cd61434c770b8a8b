// Setting stamps' values to a percentage of what they are now.
import ./lots { Stamp }
import ./money { Pence, most_pence }

pub type Percent = Int where 1 <= it <= 1000

// `set` is a position in the club's sets, or none for all the stamps.
pub data Revaluation { set: Int?, percent: Percent }

// This stamp would be worth more than the list can hold.
pub data TooLarge { stamp: Stamp }

// Reads "40" or "40%". A sign is refused, since "+50" could mean half as much again.
pub fn read_percent(text: Str) -> Percent? {
  Percent.of(try text.trim().trim_suffix("%").trim().parse_digits(10))
}

// Half a penny goes up, and a stamp that's worth something keeps at least a penny.
pub fn percent_of(value: Pence, percent: Percent) -> Int {
  claim is_percent_of(result, value, percent)

  // No stamp loses all its worth or gains some from nothing, and none moves the wrong way.
  claim (result == 0) == (value == 0)
  claim (percent < 100 or result >= value) and (percent > 100 or result <= value)

  if value == 0 { 0 } else { max(1, (value * percent + 50) / 100) }
}

// The exact amount is in hundredths of a penny.
spec fn is_percent_of(pence: Int, value: Int, percent: Int) -> Bool {
  exact = value * percent
  if 0 < exact < 50 { pence == 1 } else { pence * 100 - 50 <= exact < pence * 100 + 50 }
}

pub fn is_chosen(stamp: Stamp, set: Int?) -> Bool { set is none or set == stamp.set }

pub fn worth_of(stamps: [Stamp], set: Int?) -> Int {
  claim result == exact_worth(stamps, set)

  stamps.filter(stamp => is_chosen(stamp, set)).sum(stamp => stamp.value)
}

pub spec fn exact_worth(stamps: [Stamp], set: Int?) -> Int {
  stamps.sum(stamp => if set is none or set == stamp.set { stamp.value } else { 0 })
}

// The stamps as they will be. They keep their old lots' ids until the list is read again.
pub fn Revaluation.applied_to(self, stamps: [Stamp]) -> List<Stamp> {
  claim fails == @overshoots(stamps)
  claim if succeeds { @turns(stamps, result) }

  var revalued = List<Stamp>()
  for stamp in stamps {
    pence = if is_chosen(stamp, @set) { percent_of(stamp.value, @percent) } else { stamp.value }
    revalued.push(Stamp { ..stamp, value: Pence.of(pence) else fail TooLarge { stamp } })
  }

  revalued
}

// Whether the chosen stamps have their new values, and nothing else differs but the lots' ids.
pub spec fn Revaluation.turns(self, before: [Stamp], after: [Stamp]) -> Bool {
  after.size == before.size and every i, was in before {
    after[i] == Stamp { ..was, value: after[i].value, lot: after[i].lot }
      and if @set is none or @set == was.set {
        is_percent_of(after[i].value, was.value, @percent)
      } else {
        after[i].value == was.value
      }
  }
}

// Whether a chosen stamp would be rounded to more than the most that the list can hold.
pub spec fn Revaluation.overshoots(self, stamps: [Stamp]) -> Bool {
  any stamp in stamps {
    (@set is none or @set == stamp.set) and stamp.value * @percent >= most_pence * 100 + 50
  }
}
