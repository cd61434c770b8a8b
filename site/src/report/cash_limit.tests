// A small club meets the cash limit whenever it can be met.
import ../matcher/fixtures { club_of, request_for }
import ./report { report_on }

test "fifteen dear stamps are divided within the limit, on every rerun" {
  set_time_limit(2m)
  values = [1686, 1413, 1017, 961, 888, 769, 717, 497, 395, 361, 266, 226, 165, 151, 88]
  stamps = List.filled_by(15, i => "A, {i + 1}d, fine, {values[i]}").join("\n")
  club = club_of(["Ann, 1200", "Ben, 2000", "Cy, 2000", "Di, 3200", "Ed, 1200"], [stamps], [])
  var request = request_for(club, [])
  request.draw = each(1..=5)
  report = report_on(request, none)
  expect report.over_limit() == []
  expect report.settlement.balances.all(balance => balance.abs() <= 1000)
  expect report.division().pile(:leftover).is_empty()
}
