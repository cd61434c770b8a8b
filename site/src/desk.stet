// The page's state: what the secretary has decided, and the report that follows from it.
import storage
import worker
import extra/undo
import widgets/toasts
import ./matcher/runs { Outcome }
import ./reading/lists { Lists }
import ./reading/reader { read_lists }
import ./report/report { Report, report_on }
import ./rules/cash { Payment }
import ./rules/ledger { Paid }
import ./rules/lots { LotId }
import ./rules/pins { Pin, Pins }
import ./rules/revaluation { Revaluation }
import ./sample/sample { sample_lists }
import ./worksheet { WholePounds, Worksheet }

var history = undo.History<Worksheet>.new(max_steps: 100)
pub live can_undo = @history.can_undo()
pub live can_redo = @history.can_redo()

// Undo would erase what another tab has done, so a change there ends the history.
live saved = storage.slot(
  "worksheet",
  Worksheet { lists: sample_lists() },
  on.outside_change: @history.clear(),
)

pub live worksheet = @saved.value
pub live lists = @worksheet.lists
pub live is_sample = @lists == sample_lists()
pub live is_save_unreadable = @saved.is_unreadable

// `club` is `@worksheet.club()` in two steps, so that the lists are read again only when they
// change, and not at each pin or tick. It's none only if the work was saved by an earlier build, or
// changed outside this page.
live listed_club = read_lists(@lists).club
pub live club = @worksheet.club_given(@listed_club)

// The last report stays on show while the next is being worked out.
pub var report: Report? = none
pub var is_dividing = false

// Until the report catches up with an edit, its lots' ids may not be those in the lists.
pub live shows_old_lots = @report is some(shown) and @club != shown.club()

// The worksheet that the report was made from. Marks go by what's on show, so they wait for any
// change that may move a lot, but not for each other.
var reported: Worksheet? = none
pub live can_mark = @reported is some(sheet) and sheet.divides_like(@worksheet)

task keep_dividing {
  restart on @worksheet

  valid_club = @club else {
    (@report, @reported, @is_dividing) = (none, none, false)
    return
  }

  @is_dividing = true
  sheet = copy @worksheet
  (request, earlier, paid) = (sheet.request_for(valid_club), @report?.outcome, sheet.paid)

  // If the browser won't start a worker, the page does the work itself.
  next = await worker.run(() => report_on(request, earlier, paid: paid))
    else report_on(request, earlier, paid: paid)
  if earlier is some(last) and is_rerun(last, next.outcome) { toasts.show(rerun_news(last, next)) }
  (@report, @reported, @is_dividing) = (next, sheet, false)
}

pub fn add_pin(pin: Pin) {
  shown = @report?.outcome.division.pins else Pins()
  revise(it => it.add_pin(shown, pin))
}

pub fn remove_pin(lot: LotId) { revise(it => it.remove_pin(lot)) }

pub fn rerun() { revise(it => it.rerun()) }

pub fn set_cash_limit(limit: WholePounds) { revise(it => it.set_cash_limit(limit)) }

// This goes by the newest save, so it also heeds what another tab has only just done.
pub fn set_lists(edited: Lists) { revise(it => it.set_lists(edited)) }

pub fn revalue(seen: Lists, revaluation: Revaluation) {
  revise(it => it.revalue(seen, revaluation))
}

pub fn hand_out(lots: [Int]) {
  (some(shown), some(sheet)) = (@report, @reported) else return
  revise(it => if it.divides_like(sheet) { it.hand_out(shown.division(), lots) })
}

pub fn take_back(lots: [LotId]) {
  seen = @lists
  revise(it => if it.lists == seen { it.take_back(lots) })
}

pub fn mark_paid(payment: Payment) {
  (some(shown), some(sheet)) = (@report, @reported) else return
  revise(it => if it.divides_like(sheet) { it.mark_paid(shown, payment) })
}

pub fn unmark_paid(payment: Paid) { revise(it => it.unmark_paid(payment)) }

pub fn start_over(fresh: Lists) { revise(it => it = Worksheet { lists: copy fresh }) }

// The old report goes at once, so that the copy's isn't announced as a rerun of it.
pub fn replace_work(sheet: Worksheet) {
  before = @worksheet
  revise(it => it = copy sheet)
  if @worksheet != before { (@report, @reported) = (none, none) }
}

pub fn step_back() {
  var sheet = copy @worksheet
  if @history.undo(edit sheet) { @saved.set(sheet) }
}

pub fn step_forward() {
  var sheet = copy @worksheet
  if @history.redo(edit sheet) { @saved.set(sheet) }
}

fn revise<E>(change: pure fn(edit Worksheet) fails E) fails E {
  before = @worksheet
  @saved.change(change)
  if @worksheet != before { @history.record(before) }
}

fn is_rerun(last: Outcome, next: Outcome) -> Bool {
  next.draw > last.draw and next.division.club == last.division.club
}

// A rerun often changes nothing, so without this it would look as if the button hadn't worked.
fn rerun_news(last: Outcome, next: Report) -> Text {
  moved = next.club()
    .lot_positions()
    .count(lot => last.division.owners[lot] != next.division().owners[lot])
  if moved == 0 { return "The rerun came to the same division." }
  "The rerun moved {moved.with_noun("lot", "lots")}, and finishes {next.finished.size.with_noun("set", "sets")}."
}
