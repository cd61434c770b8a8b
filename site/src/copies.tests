import ./fixtures/clubs { read_club, two_sets }
import ./fixtures/requests { pin_on }
import ./rules/ledger { Paid }

fn some_work() -> Worksheet {
  var sheet = Worksheet { lists: two_sets, cash_limit: 7, draw: 3 }
  club = read_club(two_sets)
  sheet.lists.sets = "“C”\t½d\t\"1d\"\r\n"
  sheet.add_pin(sheet.pins, pin_on(club, 2, none))
  sheet.hand_outs.mark(club.lots[0].id, "Ann", 1)
  sheet.paid.push(Paid { from: "Ann", to: "Ben", pence: 200 })
  sheet
}

test "a copy reads back as the work that was saved" {
  expect read_copy(write_copy(some_work())) == some_work()
  expect read_copy(json.pretty(write_copy(some_work()))) == some_work()
}

test "a copy that's cut short, or has any byte changed, is refused" {
  whole = write_copy(some_work()).into_bytes()
  for at in 0..whole.size {
    var changed = copy whole
    changed[at] ^= 1
    expect read_copy(whole[..at].utf8_lossy()) fails _
    expect read_copy(changed.utf8_lossy()) fails _
  }
}

test "other files aren't taken for copies" {
  other = each("", "Set,Lot,Condition", "\{}", json.encode(some_work()))
  expect read_copy(other) fails BadCopy.not_a_copy
}

test "a whole copy is still refused if it breaks the page's rules" {
  (sound, broken) = each(
    ("Ben, 50", "Ben, 50\\nTotal, 100"),
    (`"cash_limit":7`, `"cash_limit":0`),
    (`"holder":"Ann"`, `"holder":"Zoe"`),
    (`a\n1d\nfine`, `a\n9d\nfine`),
    (`"first_run":2`, `"first_run":3`),
    (`"to":"Ben"`, `"to":"Zoe"`),
    (`"to":"Ben"`, `"to":"Ann"`),
    (`"pence":200`, `"pence":0`),
    (`"pence":200`, `"pence":-200`),
    (`"paid"`, `"receipts"`),
  )
  work =
    json.RawJson.read_json(json.encode(some_work()).replace(sound, broken)) else panic("it's JSON")
  expect read_copy(sealed(work)) fails BadCopy.breaks_rules
}
