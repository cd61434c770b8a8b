// Pairs the lots from before an edit with those after it.
import ../rules/lots { LotId }
import ./looks { Look }
import ./retyping { Retyping }

// The lots that are still to be paired, and the new id of each that has been. `astray` has the
// retyped copies whose match was in another's place, so that there's no telling where they are.
pub data Pairing {
  before: List<Look>,
  after: List<Look>,
  retyping: read Retyping,
  new_ids: Map<LotId, LotId> = Map(),
  astray: List<Look> = [],
}

pub fn Pairing.pair(edit self, is_match: fn(Look, Look) -> Bool) {
  for was in replace(edit @before, []) {
    found = @after.find_where(now => is_match(was, now)) else {
      @before.push(was)
      continue
    }

    matched = @after.remove(found)
    if @retyping.touches(was) and not @retyping.is_in_place(was, matched) {
      @astray.push(was)
    } else {
      @new_ids[was.id] = matched.id
    }
  }
}
