// The pins, each with what it cost.
import ../desk
import ../report/names { full_name, page_name }
import ../report/pin_costs { Effect, PinCost }
import ../report/report { Report }
import ../rules/club { Club }
import ../rules/money { pounds }
import ../rules/pins { Pin }

pub view PinPanel(report: Report) {
  <section class="panel" aria-label="Pins" tabindex="-1">
    <h2>"Pins"</h2>
    if report.pin_costs.is_empty() {
      <p class="muted">
        "Promised a stamp to someone? Choose any gained or missing space in the albums, and pin it. "
        "The rest is rerun, and you'll see here which sets that cost."
      </p>
    } else {
      <p class="tally">
        "Sets finished: {report.finished.size} with pins, {report.finished_without_pins} without."
      </p>
      <ol class="pins">
        for i, cost in report.pin_costs key i {
          <li class.replaced={cost.state == :replaced}>
            <header>
              <h3>
                "{title_of(report.club(), cost.pin)} → {cost.pin.member else "Leftover pile"}"
              </h3>
              if cost.state != :replaced { <UnpinButton key={cost.pin.lot} pin={cost.pin}/> }
            </header>
            <PinEffect club={report.club()} cost={cost}/>
          </li>
        }
      </ol>
    }
  </section>
}

pub view UnpinButton(pin: Pin) {
  <button
    class="small"
    aria-label="Unpin {pin.title}"
    disabled={desk.shows_old_lots}
    on.click={desk.remove_pin(pin.lot)}
  >
    "Unpin"
  </button>
}

pub view PinEffect(club: Club, cost: PinCost) {
  <div class="effect">
    match cost.state {
      :lot_is_gone => <p class="warning">
        "This lot has changed or left the list. The pin will hold again if it comes back as it was."
      </p>
      :member_is_gone => <p class="warning">
        "This member is no longer in the list. The pin will hold again if they come back."
      </p>
      :lot_is_out(holder) => <p class="warning">
        "This pin waits, because the lot has been handed out to {holder}."
      </p>
      :lot_is_back => <p class="warning">
        "This pin waits, because the lot had been handed out, and taking it back moves nothing. "
        "It will hold again after a rerun."
      </p>
      :replaced => <p class="muted">
        "A later pin replaced this one. Unpinning the lot removes both."
      </p>
      :held => {}
    }
    effect = cost.effect
    if cost.state is :held | :replaced or effect.lost.size + effect.won.size > 0 {
      <p><b>{verdict(effect)}</b></p>
      for i, page in effect.lost key i { <p class="danger">"Lost: {page_name(club, page)}"</p> }
      for i, page in effect.won key i { <p class="success">"Won: {page_name(club, page)}"</p> }
      <p class="muted">
        "{effect.other_lots_moved.with_noun("other lot", "other lots")} moved. {cash_change(effect)}"
      </p>
    }
  </div>
}

// A block may have gained or lost stamps since it was pinned.
fn title_of(club: Club, pin: Pin) -> Text {
  if club.position_of(pin.lot) is some(lot) { full_name(club, club.lots[lot]) } else { pin.title }
}

fn verdict(effect: Effect) -> Text {
  (lost, won) = (effect.lost.size, effect.won.size)
  cost = if lost == 0 {
    "It cost no finished set"
  } else {
    "It cost {lost.with_noun("finished set", "finished sets")}"
  }

  if won == 0 { "{cost}." } else { "{cost}, and won {won}." }
}

fn cash_change(effect: Effect) -> Text {
  if effect.cash_before == effect.cash_after {
    return "Cash stayed at {pounds(effect.cash_after)}."
  }

  "Cash went from {pounds(effect.cash_before)} to {pounds(effect.cash_after)}."
}
