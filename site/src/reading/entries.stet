// Picks out the lines of a list that have to be read: all but the blank ones and the headings.
import ./cells { name_key }
import ./headings { is_heading }
import ./lists { ListKind, Lists }
import ./rows { lines_of, read_row }

// `line` counts from 1.
pub data Entry { line: Int, text: Text }

// The keys of the names in Members, and of the sets in Stamps. Other files can only get this from
// `listed_in`, so none can turn off the rule on first lines by leaving it empty.
pub type Listed { members: Set<Text>, sets: Set<Text> }

// Stamps and Members are read without any names, since a line of data there has a figure in it.
const nothing_listed = Listed { members: Set(), sets: Set() }

pub fn listed_in(lists: Lists) -> Listed {
  Listed {
    members: first_column(member_entries(lists.members)),
    sets: first_column(stamp_entries(lists.stamps)),
  }
}

pub fn stamp_entries(text: Str) -> List<Entry> { entries_of(text, :stamps, nothing_listed) }

pub fn member_entries(text: Str) -> List<Entry> { entries_of(text, :members, nothing_listed) }

pub fn entries_of(text: Str, list: ListKind, listed: Listed) -> List<Entry> {
  spec lines = lines_of(text)

  // Each entry is one of the lines, and none comes twice.
  claim every entry in result {
    1 <= entry.line <= lines.size and entry.text == lines[entry.line - 1]
  }

  claim every i in 1..result.size { result[i - 1].line < result[i].line }

  // A line is left out only if it's blank, or if it's headings with nothing above them.
  claim every i in 0..lines.size {
    (any entry in result { entry.line == i + 1 })
      or is_blank_line(lines[i])
      or (is_heading_line(lines[i], list) and every above in 0..i { is_blank_line(lines[above]) })
  }

  // However much it looks like headings, a line about a listed member or set is never left out.
  claim every i in 0..lines.size {
    if is_about(lines[i], list, listed) and not is_blank_line(lines[i]) {
      any entry in result { entry.line == i + 1 }
    }
  }

  var entries = List<Entry>(), is_first = true
  for index, line in lines_of(text) {
    if is_blank_line(line) { continue }
    if not (is_first and is_heading_line(line, list)) or is_about(line, list, listed) {
      entries.push(Entry { line: index + 1, text: line })
    }

    is_first = false
  }

  entries
}

fn is_about(line: Str, list: ListKind, listed: Listed) -> Bool {
  match list {
    :gaps => listed.members.has(key_in(line, 0)) or listed.sets.has(key_in(line, 1))
    :sets => listed.sets.has(key_in(line, 0))
    :stamps | :members => false
  }
}

fn first_column(entries: [Entry]) -> Set<Text> {
  Set.of(entries.map(entry => key_in(entry.text, 0)))
}

// A line that can't be split into cells names nothing, and gets its error when it's read.
fn key_in(line: Str, column: Int) -> Text {
  name_key(read_row(line).cell(column)) catch _ { "" }
}

fn is_blank_line(line: Str) -> Bool {
  read_row(line).is_blank() catch _ { false }
}

fn is_heading_line(line: Str, list: ListKind) -> Bool {
  is_heading(read_row(line), list) catch _ { false }
}
