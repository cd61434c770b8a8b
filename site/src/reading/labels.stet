// Reads the label under Joined, which ties the stamps of a pair or a block together.
import unicode
import ./cells { name_key, without_dashes }
import ./rows { Unreadable }

const words_for_single: List<Text> = [
  "no", "none", "nil", "false", "n/a", "na", "single", "singles", "loose", "not joined", "unjoined",
]

// Each of these may be an answer to "Joined?", which doesn't say what the stamp is joined to.
const unclear_words: List<Text> = ["yes", "true", "joined", "y", "n", "x", "0", "ditto"]

// A single stamp has no label.
pub fn read_label(cell: Str) -> Text? {
  label = name_key(cell)
  if means_single(label) { return none }
  if unclear_words.has(label) or not label.chars.any(it => unicode.is_word_char(it)) {
    fail Unreadable {
      reason: "“{cell}” doesn't say which stamps are joined. Use a label such as “pair A”, or none for a single.",
    }
  }

  label
}

pub fn means_single(label: Str) -> Bool {
  word = without_dashes(label)
  word.is_empty() or words_for_single.has(word)
}
