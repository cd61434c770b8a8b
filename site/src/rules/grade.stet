// How good a copy of a stamp is. The grades run from worst to best.
pub table Grade | label: Str {
  poor          | "poor"
  good          | "good"
  fine          | "fine"
  very_fine     | "very fine"
  superb        | "superb"
}

pub fn Grade.is_at_least(self, other: Grade) -> Bool { Int(self) >= Int(other) }

// Whether a copy has been through the post, which has no bearing on its grade.
pub type Kind = mint | used
