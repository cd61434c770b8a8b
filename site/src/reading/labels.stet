// Reads the label under Joined, which ties the stamps of a pair or a block together.
import unicode

// Labels that differ only in their case or their spacing are the same. A single stamp has none.
pub fn read_label(cell: Str) -> Text? {
  label = unicode.name_key(unicode.words(cell).join(" "))
  if label.is_empty() { none } else { label }
}
