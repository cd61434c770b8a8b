// The page's state: what the secretary has decided, and the report that follows from it.
import json { Json }
import storage
import worker
import ./matcher/runs { Request }
import ./reading/lists { Lists }
import ./reading/reader { read_lists }
import ./report/report { Report, report_on }
import ./rules/lots { LotId }
import ./rules/pins { Pin, Pins }
import ./sample/sample { sample_lists }

// Stamps can seldom be shared to the penny, so a limit of nothing could hardly ever be met.
pub type WholePounds = Int
  where 1 <= it <= 1_000_000_000, "Give a whole number of pounds, from 1 up."

pub data Worksheet {
  lists: Lists,
  pins: Pins = Pins(),
  cash_limit: WholePounds = 10,
  draw: Int = 1,
}

pub Worksheet is Json

live saved = storage.slot("worksheet", Worksheet { lists: sample_lists() })

pub live worksheet = @saved.value
pub live lists = @worksheet.lists

// This is none only if what was saved has been changed by something other than this page.
pub live club = read_lists(@lists).club

// The last report stays on show while the next is being worked out.
pub var report: Report? = none
pub var is_dividing = false

task keep_dividing {
  restart on @worksheet

  @is_dividing = @club is not none
  if @club is some(club) {
    request = Request {
      club,
      pins: @worksheet.pins,
      cash_limit: @worksheet.cash_limit * 100,
      draw: @worksheet.draw,
    }

    earlier = @report?.outcome
    @report = await worker.run(() => report_on(request, earlier)) else report_on(request, earlier)
  } else {
    @report = none
  }

  @is_dividing = false
}

pub fn add_pin(pin: Pin) { revise(it => it.pins.add(pin)) }

pub fn remove_pin(lot: LotId) { revise(it => it.pins.remove(lot)) }

fn revise(change: pure fn(edit Worksheet)) { @saved.change(change) }
