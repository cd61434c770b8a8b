// Picks out the lines of a list that have to be read: all but the blank ones and the headings.
import ./headings { is_heading }
import ./lists { ListKind }
import ./rows { lines_of, read_row }

// `line` counts from 1.
pub data Entry { line: Int, text: Text }

pub fn entries_of(text: Str, list: ListKind) -> List<Entry> {
  var entries = List<Entry>(), is_first = true
  for index, line in lines_of(text) {
    if is_blank_line(line) { continue }
    if not (is_first and is_heading_line(line, list)) {
      entries.push(Entry { line: index + 1, text: line })
    }

    is_first = false
  }

  entries
}

fn is_blank_line(line: Str) -> Bool { read_row(line).is_blank() catch _ { false } }

fn is_heading_line(line: Str, list: ListKind) -> Bool {
  is_heading(read_row(line), list) catch _ { false }
}
