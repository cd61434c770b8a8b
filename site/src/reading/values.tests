import random { Rng }
import ../rules/revaluation { Percent, TooLarge, worth_of }

fn stamps_after(stamps: Str, percent: Percent, set: Int? = none) -> Text {
  revalue_lists(Lists { stamps, members: "Ann, 1" }, Revaluation { set, percent }).lists.stamps
}

test "a value is written with two decimals, and with no sign or commas" {
  expect stamps_after("A\t£1\tfine\t£ 1,240\nA, 2d, fine, 55p", 500)
    == "A\t£1\tfine\t6200.00\nA, 2d, fine, 2.75"
}

test "the same figures in another cell are left alone" {
  expect stamps_after("12, 12, fine, 12, pair 12\n12; 12; fine; 12; pair 12", 50)
    == "12, 12, fine, 6.00, pair 12\n12; 12; fine; 6.00; pair 12"
  expect stamps_after("A, 1d, fine, 5.0, 5\nA, 1d, fine, 5.0, 5", 200)
    == "A, 1d, fine, 10.00, 5\nA, 1d, fine, 10.00, 5"
}

test "a line that's the start of another is revalued once" {
  expect stamps_after("A, 1d, fine, 12\nA, 1d, fine, 1\nA, 1d, fine, 1", 200)
    == "A, 1d, fine, 24.00\nA, 1d, fine, 2.00\nA, 1d, fine, 2.00"
}

test "a set is chosen however its name is typed, and other sets keep their spelling" {
  expect stamps_after(
    "Old Birds, 1d, fine, 8\nB, 1d, fine, £8\nOLD  birds, 2d, fine, 4",
    50,
    set: 0,
  ) == "Old Birds, 1d, fine, 4.00\nB, 1d, fine, £8\nOLD  birds, 2d, fine, 2.00"
}

test "a value that the list couldn't hold is refused" {
  expect stamps_after("A, 1d, fine, 100000000", 1000) == "A, 1d, fine, 1000000000.00"
  expect stamps_after("A, 1d, fine, 100000000.01", 1000) fails TooLarge { .. }
}

fn pick(choices: [Str], edit rng: Rng) -> Text { choices[rng.below(choices.size)] }

fn in_figures(pence: Int) -> Text { "{pence / 100}.{pence / 10 % 10}{pence % 10}" }

// A value is rounded to the nearest penny, and half a penny goes up. A stamp that was worth
// something is still worth at least 1p.
fn by_hand(pence: Int, percent: Int) -> Int {
  (whole, hundredths) = (pence * percent / 100, pence * percent % 100)
  if hundredths >= 50 or (whole == 0 and pence > 0) { whole + 1 } else { whole }
}

// Gives a value as he might type it, and what comes before and after it on its line.
fn draw_line(set: Int, pence: Int, edit rng: Rng) -> (Text, Text, Text) {
  separator = pick([",", " , ", ";", "; ", "\t"], edit rng)
  with_commas = "£{(pence / 100).with_commas()}.{(pence % 100).zero_pad(2)}"
  typed = pick(["{pence}p", in_figures(pence), with_commas], edit rng)
  needs_quotes = typed.has(',') and separator.has(',')
  quote = if needs_quotes or rng.below(3) == 0 { "\"" } else { "" }
  space = pick(["", " ", "\u{a0}"], edit rng)
  name = pick(["Set {set}", "\"SET  {set}\""], edit rng)
  stamp = pick(["½d", "{pence}p", in_figures(pence), `2" coil`], edit rng)
  ending = pick(["", separator, "{separator}-", "{separator}no "], edit rng)
  ([name, stamp, "Fine used", "{quote}{space}"].join(separator), typed, "{space}{quote}{ending}")
}

test "however the list is typed, only the chosen values change, to what was shown" (seed: u32) {
  var rng = random.new(seed)
  percent = Percent.of(1 + rng.below([3, 200, 1000][rng.below(3)])) else panic("it's in range")
  chosen = if rng.below(2) == 0 { none } else { some(rng.below(2)) }
  var typed = pick(["", "\u{feff}", "\n \nSet;Stamp;Condition;Value\r\n"], edit rng)
  var expected = copy typed, worth = 0
  for line in 0..8 {
    (set, pence) = (line % 2, rng.below([3, 300, 900_000_000][rng.below(3)]))
    (before, value, after) = draw_line(set, pence, edit rng)
    breaks = ["\n", "\r\n", "\r", "\r\r\n", "\u{2028}", "\u{85}", "\n\n", "\n , ,\n"]
    line_break = if line == 7 and rng.below(2) == 0 { "" } else { pick(breaks, edit rng) }
    is_revalued = chosen is none or chosen == set
    if is_revalued { worth += by_hand(pence, percent) }
    new_value = if is_revalued { in_figures(by_hand(pence, percent)) } else { value }
    typed.add("{before}{value}{after}{line_break}")
    expected.add("{before}{new_value}{after}{line_break}")
  }

  lists = Lists { stamps: typed, members: "Ann,  50\n", gaps: "Ann; Set 0; 9d" }
  revaluation = Revaluation { set: chosen, percent }
  expect revalue_lists(lists, revaluation).lists == Lists { ..lists, stamps: expected }
  expect worth_of(revaluation.applied_to(read_lists(lists).stamps), chosen) == worth
}
