// The club that the page opens with. Its countries are made up.
import ../reading/lists { Lists }

const stamps: Str = embed "stamps.csv"
const members: Str = embed "members.csv"
const gaps: Str = embed "gaps.csv"
const sets: Str = embed "sets.csv"

pub fn sample_lists() -> Lists { Lists { stamps, members, gaps, sets } }
