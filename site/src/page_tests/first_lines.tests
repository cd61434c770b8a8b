// "Issue" and "stamp" are words for headings, but these lines are data.
import test_tabs { css }
import ../fixtures/page { edit_list, open_with }
import ../reading/lists { Lists }

with test_tabs

const robin = Lists {
  members: "Ann, 50\nBen, 50",
  stamps: "Christmas issue, Robin stamp, fine, 4\nB, 1d, fine, 4",
  gaps: "Ben, Christmas issue, Robin stamp\nAnn, Christmas issue, Robin stamp, Wren stamp",
}

test "a first line of gaps finishes its member's set, with or without headings above it" {
  tab = open_with(Lists { ..robin, gaps: each("", "Member, Set, Stamps\n") + robin.gaps })
  expect tab.texts(css(".contests .facts")) == ["fine · £4.00 → Ben"]
  expect tab.texts(css(".contests .reason"))
    == ["It finishes Ben's set. Ann would still be 1 stamp short."]
}

test "a mistyped member on a first line of gaps is an error" {
  set_time_limit(2m)
  tab = open_with(robin)
  edit_list(tab, "Gaps", robin.gaps.replace("Ben", "Bem"))
  expect tab.texts(css(".problems li"))
    == ["Line 1: Bem isn't in the list of members. If this line has the headings, delete it."]
}

test "a first line of sets gives its spaces to the album" {
  gaps = "Ben, Christmas issue, Robin stamp"
  tab = open_with(Lists { ..robin, gaps, sets: "Christmas issue, Robin stamp, Owl stamp" })
  row = "[aria-label=\"Ben's Christmas issue, finished\"]"
  expect tab.texts(css("{row} .space")) == ["Robin stamp", "Owl stamp"]
  expect tab.texts(css("{row} .gained")) == ["Robin stamp"]
  expect tab.texts(css("{row} .owned")) == ["Owl stamp"]
}
