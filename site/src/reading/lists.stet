// The four lists that the secretary pastes in, and what can be wrong with them.
import json { Json }

pub table ListKind | title: Str {
  stamps           | "Stamps"
  members          | "Members"
  gaps             | "Gaps"
  sets             | "Sets"
}

pub data Lists { stamps: Text = "", members: Text = "", gaps: Text = "", sets: Text = "" }
pub Lists is Json

pub fn Lists.text_of(self, list: ListKind) -> edit Text {
  match list {
    :stamps => @stamps
    :members => @members
    :gaps => @gaps
    :sets => @sets
  }
}

// `mine` and `theirs` are two edits of `original`. These are the lists on which they disagree.
pub fn clashes(original: Lists, mine: Lists, theirs: Lists) -> List<ListKind> {
  ListKind.all.filter(list => {
    (was, my_text, their_text) = (original.text_of(list), mine.text_of(list), theirs.text_of(list))
    my_text != was and their_text != was and my_text != their_text
  })
}

// Where the two edits clash, this keeps mine.
pub fn merged(original: Lists, take mine: Lists, theirs: Lists) -> Lists {
  for list in ListKind.all {
    edit text = mine.text_of(list)
    if text == original.text_of(list) { text = theirs.text_of(list) }
  }

  mine
}

// An error stops the lists from being used, and a doubt doesn't.
pub type Severity = error | doubt

// `line` is none if the problem is with the list as a whole.
pub data Problem { list: ListKind, line: Int?, message: Text, severity: Severity = :error }

pub fn Problem.is_bad_row(self) -> Bool { @severity == :error and @line is not none }

pub fn ListKind.headings(self) -> List<Text> {
  match self {
    :stamps => ["Set", "Stamp", "Condition", "Value", "Joined"]
    :members => ["Name", "Stake", "Lowest condition"]
    :gaps => ["Member", "Set", "Missing"]
    :sets => ["Set", "Stamps"]
  }
}
