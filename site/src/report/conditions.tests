// Draws clubs with conditions of every sort, and checks the albums against what was written.
import random { Rng }
import ../fixtures/clubs { read_club }
import ../fixtures/requests { pin_on, request_for }
import ../reading/lists { Lists }
import ../rules/album { space_on }
import ./report { Report, report_on }
import ./space_notes { note_on }

// What a collector means by a condition. The grades count up from 0, which is poor.
data Wording { text: Text, grade: Int, kind: Text }

const wordings: List<(Text, Int, Text)> = [
  ("poor", 0, ""), ("fine", 2, ""), ("very fine", 3, ""),
  ("poor mint", 0, "mint"), ("Mint", 2, "mint"), ("MNH", 2, "mint"), ("mm", 2, "mint"),
  ("mint MNH", 2, "mint"), ("VF mint", 3, "mint"), ("mint superb", 4, "mint"),
  ("GU", 1, "used"), ("USED", 2, "used"), ("FU", 2, "used"), ("VFU", 3, "used"),
  ("superb used", 4, "used"),
]

data Written { lot: Int, space: Int, condition: Wording }

// `wishes` has each member's condition.
data Session { wishes: List<Wording>, stamps: List<Written>, report: Report }

fn draw_wording(edit rng: Rng) -> Wording {
  (text, grade, kind) = wordings[rng.below(wordings.size)]
  Wording { text, grade, kind }
}

// The first two lots are pairs, whose halves needn't be alike.
fn draw_session(seed: Int) -> Session {
  var rng = random.new(seed), lists = Lists { sets: "A, 0d, 1d, 2d" }
  wishes = List.filled_by(3, _ => draw_wording(edit rng))
  for member, wish in wishes {
    lists.members.add("Mr {member}, 10, {wish.text}\n")
    lists.gaps.add("Mr {member}, A, {rng.below(3)}d, {rng.below(3)}d\n")
  }

  stamps = [0, 0, 1, 1, 2, 3, 4].map(lot => Written {
    lot,
    space: rng.below(3),
    condition: draw_wording(edit rng),
  })

  for stamp in stamps {
    label = if stamp.lot < 2 { "pair {stamp.lot}" } else { "" }
    lists.stamps.add("A, {stamp.space}d, {stamp.condition.text}, 2, {label}\n")
  }

  club = read_club(lists)
  pins = List.filled_by(rng.below(3), _ => pin_on(club, rng.below(5), "Mr {rng.below(3)}"))
  Session { wishes, stamps, report: report_on(request_for(club, pins), none) }
}

fn is_right_kind(stamp: Written, wish: Wording) -> Bool {
  wish.kind == "" or stamp.condition.kind == wish.kind
}

fn is_good_enough(stamp: Written, wish: Wording) -> Bool { stamp.condition.grade >= wish.grade }

test "a space is gained just by a copy of the kind and grade that its member asked for" (
  seed: u32,
) {
  set_time_limit(3m)
  Session { wishes, stamps, report } = draw_session(seed)
  (club, owners) = (report.club(), report.division().owners)
  for page in club.pages {
    wish = wishes[page.member]
    mounted = stamps
      .filter(it => owners[it.lot] == :member(page.member))
      .filter(it => is_right_kind(it, wish) and is_good_enough(it, wish))
      .map(it => it.space)
    for space in page.gaps {
      expect (space_on(club, owners, page, space) is :gained(_)) == mounted.has(space)
    }

    expect report.finished.has(page) == page.gaps.all(space => mounted.has(space))
  }
}

test "when no copy will do, the note gives what stands in the way" (seed: u32) {
  set_time_limit(3m)
  Session { wishes, stamps, report } = draw_session(seed)
  for page in report.club().pages {
    for space in page.gaps {
      (wish, copies) = (wishes[page.member], stamps.filter(it => it.space == space))
      right_kind = copies.filter(it => is_right_kind(it, wish))
      if copies.is_empty() or right_kind.any(it => is_good_enough(it, wish)) { continue }

      note = note_on(report, page, space)
      has_grade = copies.any(it => is_good_enough(it, wish))
      expect note.contains("takes only {wish.kind}") == (has_grade or right_kind.is_empty())
      expect note.contains("takes nothing below") == not (has_grade and right_kind.is_empty())
      if note.contains("no copy is that good") { expect not has_grade }
      if note.contains("no copy is listed as") { expect right_kind.is_empty() }
    }
  }
}
