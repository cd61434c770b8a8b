// Picks out the lines of a list that have to be read: all but the blank ones and the headings.
import ./cells { name_key }
import ./headings { is_heading }
import ./lists { ListKind, Lists }
import ./rows { lines_of, read_row }

// `line` counts from 1.
pub data Entry { line: Int, text: Text }

// The keys of the names in Members, and of the sets in Stamps.
pub data Listed { members: Set<Text> = Set(), sets: Set<Text> = Set() }

pub fn listed_in(lists: Lists) -> Listed {
  Listed {
    members: first_column(lists.members, :members),
    sets: first_column(lists.stamps, :stamps),
  }
}

// Only Gaps and Sets need `listed`, since a line of the other two has a figure in it.
pub fn entries_of(text: Str, list: ListKind, listed: Listed = Listed {}) -> List<Entry> {
  spec lines = lines_of(text)

  // Each entry is one of the lines, and none comes twice.
  claim every entry in result {
    1 <= entry.line <= lines.size and entry.text == lines[entry.line - 1]
  }

  claim every i in 1..result.size { result[i - 1].line < result[i].line }

  // A line is left out only if it's blank, or if it's headings with nothing above them.
  claim every i in 0..lines.size {
    (any entry in result { entry.line == i + 1 })
      or is_blank_line(lines[i])
      or (is_heading_line(lines[i], list) and every above in 0..i { is_blank_line(lines[above]) })
  }

  // However much it looks like headings, a line about a listed member or set is never left out.
  claim every i in 0..lines.size {
    if is_about(lines[i], list, listed) and not is_blank_line(lines[i]) {
      any entry in result { entry.line == i + 1 }
    }
  }

  var entries = List<Entry>(), is_first = true
  for index, line in lines_of(text) {
    if is_blank_line(line) { continue }
    if not (is_first and is_heading_line(line, list)) or is_about(line, list, listed) {
      entries.push(Entry { line: index + 1, text: line })
    }

    is_first = false
  }

  entries
}

fn is_about(line: Str, list: ListKind, listed: Listed) -> Bool {
  match list {
    :gaps => listed.members.has(key_in(line, 0)) or listed.sets.has(key_in(line, 1))
    :sets => listed.sets.has(key_in(line, 0))
    :stamps | :members => false
  }
}

fn first_column(text: Str, list: ListKind) -> Set<Text> {
  Set.of(entries_of(text, list).map(entry => key_in(entry.text, 0)))
}

// A line that can't be split into cells names nothing, and gets its error when it's read.
fn key_in(line: Str, column: Int) -> Text {
  name_key(read_row(line).cell(column)) catch _ { "" }
}

fn is_blank_line(line: Str) -> Bool {
  read_row(line).is_blank() catch _ { false }
}

fn is_heading_line(line: Str, list: ListKind) -> Bool {
  is_heading(read_row(line), list) catch _ { false }
}
