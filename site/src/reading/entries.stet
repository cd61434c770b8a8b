// Picks out the lines of a list that have to be read: all but the blank ones and the headings.
import ./headings { is_heading }
import ./lists { ListKind }
import ./rows { lines_of, read_row }

// `line` counts from 1.
pub data Entry { line: Int, text: Text }

pub fn entries_of(text: Str, list: ListKind) -> List<Entry> {
  spec lines = lines_of(text)

  // Each entry is one of the lines, and none comes twice.
  claim every entry in result {
    1 <= entry.line <= lines.size and entry.text == lines[entry.line - 1]
  }

  claim every i in 1..result.size { result[i - 1].line < result[i].line }

  // A line is left out only if it's blank, or if it's headings with nothing above them.
  claim every i in 0..lines.size {
    (any entry in result { entry.line == i + 1 })
      or is_blank_line(lines[i])
      or (is_heading_line(lines[i], list) and every above in 0..i { is_blank_line(lines[above]) })
  }

  var entries = List<Entry>(), is_first = true
  for index, line in lines_of(text) {
    if is_blank_line(line) { continue }
    if not (is_first and is_heading_line(line, list)) {
      entries.push(Entry { line: index + 1, text: line })
    }

    is_first = false
  }

  entries
}

fn is_blank_line(line: Str) -> Bool {
  read_row(line).is_blank() catch _ { false }
}

fn is_heading_line(line: Str, list: ListKind) -> Bool {
  is_heading(read_row(line), list) catch _ { false }
}
