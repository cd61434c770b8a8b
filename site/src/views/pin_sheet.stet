// The sheet at the side of the window in which lots are pinned. It stays open after a pin, so that
// the secretary can see the cost and try someone else.
import icons { Icon }
import widgets/dialog
import ../desk
import ../report/names { full_name, owner_name }
import ../report/report { Report }
import ../rules/club { Club, Owner }
import ../rules/lots { Lot, LotId }
import ../rules/pins { Pin }
import ./lot_summary { LotSummary }
import ./owner { color_class }
import ./pin_panel { PinEffect, UnpinButton }
import ./slips { HandOutBox }

// This has ids and not positions, since another tab may change the lists while the sheet is open.
data Showing { title: Text, lots: List<LotId> }

var showing: Showing? = none

pub fn show_lot(club: Club, lot: Lot) {
  @showing = Showing { title: full_name(club, lot), lots: [lot.id] }
}

pub fn show_copies(club: Club, set: Int, space: Int) {
  title = "{club.sets[set].name} {club.sets[set].spaces[space]}"
  @showing = Showing { title, lots: club.copies_of(set, space).map(lot => club.lots[lot].id) }
}

pub view PinButton(club: Club, lot: Lot) {
  <button class="small" aria-label="Pin {full_name(club, lot)}" on.click={show_lot(club, lot)}>
    <Icon name={icons.pin}/>"Pin"
  </button>
}

pub view PinSheet(report: Report) {
  shown = @showing else return
  lots = shown.lots.filter_map(id => report.club().position_of(id))

  <dialog.Sheet side={:right} class="pin-sheet" aria-label={shown.title} on.close={@showing = none}>
    <header>
      <h2>{shown.title}</h2>
      <button on.click={@showing = none}>"Done"</button>
    </header>
    if lots.is_empty() {
      <p>"The collection has no copy of this stamp, so there's nothing to pin."</p>
    }
    for position in lots { <LotChoices report={report} position={position}/> }
  </dialog.Sheet>
}

view LotChoices(report: Report, position: Int) {
  club = report.club()
  lot = club.lots[position]

  <section class="choices" tabindex="-1">
    <LotSummary report={report} position={position}/>
    if report.division().owners[position] != :leftover {
      <label><HandOutBox club={club} position={position}/>"Handed out"</label>
    }
    <p class="muted">
      if report.division().is_handed_out(position) {
        "It can't be pinned until it's taken back."
      } else if lot.stamps.size > 1 {
        "These {lot.stamps.size} stamps stay together. Pin them to someone, and the rest is rerun."
      } else {
        "Pin it to someone, and the rest is rerun."
      }
    </p>
    <div class="owners">
      for member in 0..club.members.size {
        <Choice club={club} lot={lot} owner={:member(member)}/>
      }
      <Choice club={club} lot={lot} owner={:leftover}/>
    </div>
    <div role="status">
      costs = report.pin_costs.filter(it => it.pin.lot == lot.id)
      if costs.last() is some(cost) {
        <div class="outcome"><PinEffect club={club} cost={cost}/><UnpinButton pin={cost.pin}/></div>
      }
      if costs.size > 1 {
        <p class="muted">
          "That's on top of what pinning it earlier cost. To start afresh, unpin it first."
        </p>
      }
    </div>
  </section>
}

view Choice(club: Club, lot: Lot, owner: Owner) {
  name = owner_name(club, owner)
  pin = Pin {
    lot: lot.id,
    title: full_name(club, lot),
    member: if owner == :leftover { none } else { name },
  }

  (pins, hand_outs) = (desk.worksheet.pins.all, desk.worksheet.hand_outs)
  latest = pins.last_where(it => it.lot == pin.lot)
  is_pinned =
    latest is some(it) and it.member == pin.member and not hand_outs.makes_pin_wait(pins, pin.lot)

  <button
    class="choice {color_class(owner)}"
    aria-label="Pin to {name}"
    aria-description={interest_in(club, lot, owner)}
    aria-pressed={is_pinned}
    disabled={desk.shows_old_lots or hand_outs.holder_of(pin.lot) is not none}
    on.click={if not is_pinned { desk.add_pin(pin) }}
  >
    <b>
      if is_pinned { <Icon name={icons.pin} class="pinned"/> } {name}
    </b>
    <small>{interest_in(club, lot, owner)}</small>
  </button>
}

fn interest_in(club: Club, lot: Lot, owner: Owner) -> Text {
  :member(member) = owner else return "set aside"
  page = club.page_of(member, lot.set()) else return "not collecting"
  if club.is_of_use(lot, page) { return "needs it" }

  lacked = lot.stamps.filter(stamp => page.gaps.has(stamp.space))
  if lacked.is_empty() { return "already has it" }

  collector = club.members[member]
  has_kind = lacked.any(stamp => collector.takes_kind_of(stamp))
  if collector.kind is some(kind) and not has_kind { "wants {kind.name}" } else { "wants better" }
}
