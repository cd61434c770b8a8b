// Pairs the lots from before an edit with those after it, in passes. Each pass takes only what the
// earlier ones have left, so their order is the rule, and the surest likeness comes first.
//
// Pins and hand-outs have passes of their own. A pin is only a plan, which can wait, but a
// handed-out lot is in someone's album, so an edit that leaves it in doubt is refused.
//
//   When                               A pin (pinned_lots.stet)     A hand-out (handed_out_lots.stet)
//   a pair's stamps or grades change   follows its label            is refused
//   one of identical singles goes      holds if it was the first    takes the one that's left
//   just one of those is revalued      goes by its place            is refused, if holders differ
//   a label and its values part ways   follows the values           is refused
//   its lot isn't found                waits for it to come back    is refused
//
// Among retyped copies, both are followed only if they keep their place, as retyping.stet says.
import ../rules/lots { LotId }
import ./looks { Look }
import ./retyping { Retyping }

// The lots that are still to be paired, and the new id of each that has been. `astray` has the
// retyped copies whose match was in another's place, so that there's no telling where they are.
pub data Pairing {
  before: List<Look>,
  after: List<Look>,
  retyping: read Retyping,
  new_ids: Map<LotId, LotId> = Map(),
  astray: List<Look> = [],
}

// Makes one pass, in which each old lot in turn takes the first new one that matches it.
pub fn Pairing.pair(edit self, is_match: fn(Look, Look) -> Bool) {
  for was in replace(edit @before, []) {
    found = @after.find_where(now => is_match(was, now)) else {
      @before.push(was)
      continue
    }

    matched = @after.remove(found)
    if @retyping.touches(was) and not @retyping.is_in_place(was, matched) {
      @astray.push(was)
    } else {
      @new_ids[was.id] = matched.id
    }
  }
}

// A pass among retyped copies alone, in which each can take only what stands in its own place.
pub fn Pairing.pair_in_place(edit self, is_match: fn(Look, Look) -> Bool) {
  retyping = @retyping
  @pair((was, now) => is_match(was, now) and retyping.is_in_place(was, now))
}
