test "amounts are read as people write them" {
  expect read_pence("12") == 1200
  expect read_pence("12.5") == 1250
  expect read_pence(".05") == 5
  expect read_pence("£ 1,250.07") == 125_007
  expect read_pence("40p") == 40
  expect read_pence("0") == 0
}

test "an amount that could be misread is refused" {
  text =
    each("", "£", ".", "3.", "12,50", "1.005", "-3", "1.-5", "1.5p", "ten", "99999999999999999999")
  expect read_pence(text) is none
}

test "half a pound with a decimal comma isn't £500" { expect read_pence("0,500") is none }

test "amounts are shown to the penny" {
  expect pounds(125_007) == "£1,250.07"
  expect pounds(-5) == "−£0.05"
}

test "what is shown reads back" (pence: Pence) { expect read_pence(pounds(pence)) == pence }

test "a comma is read just where the page would write one" (high: u16, low: u16) {
  text = "{each("{high}", "0{high}", "")},{(low % 2000).zero_pad(each(1, 3))}.00"
  plain = read_pence(text.replace(",", "")) else panic("it's an amount without its comma")
  expect read_pence(text) == if pounds(plain) == "£{text}" { some(plain) } else { none }
}
