// The four lists that the secretary pastes in, and what can be wrong with them.
import json { Json }

pub table ListKind | title: Str {
  stamps           | "Stamps"
  members          | "Members"
  gaps             | "Gaps"
  sets             | "Sets"
}

pub data Lists { stamps: Text = "", members: Text = "", gaps: Text = "", sets: Text = "" }
pub Lists is Json

// An error stops the lists from being used, and a doubt doesn't.
pub type Severity = error | doubt

// `line` is none if the problem is with the list as a whole.
pub data Problem { list: ListKind, line: Int?, message: Text, severity: Severity = :error }

pub fn Problem.is_bad_row(self) -> Bool { @severity == :error and @line is not none }

pub fn ListKind.headings(self) -> List<Text> {
  match self {
    :stamps => ["Set", "Stamp", "Condition", "Value", "Joined"]
    :members => ["Name", "Stake", "Lowest condition"]
    :gaps => ["Member", "Set", "Missing"]
    :sets => ["Set", "Stamps"]
  }
}
