// A list for each member's envelope, to print and tick off as the stamps go in.
import icons { Icon }
import ../desk
import ../report/names { condition_of, full_name, listed, owner_name }
import ../report/report { Report }
import ../rules/club { Club, Owner }
import ../rules/lots { Lot }
import ../rules/money { pounds }
import ./owner { color_class }

pub view Slips(report: Report) {
  <header class="screen-only">
    <p class="muted">
      "There's a slip for each envelope. Tick each lot that's been handed out, and it stays with that member."
    </p>
    <button class="primary" disabled={desk.is_dividing} on.click={Window.print()}>
      <Icon name={icons.printer}/>"Print"
    </button>
  </header>
  <div class="slips" class.screen-only={desk.is_dividing}>
    for member in 0..report.club().members.size {
      <Slip report={report} owner={:member(member)}>
        <Reckoning report={report} member={member}/>
      </Slip>
    }
    <Slip report={report} owner={:leftover}/>
  </div>
}

view Slip(report: Report, owner: Owner, children: view()) {
  (club, pile) = (report.club(), report.division().pile(owner))
  name = owner_name(club, owner)
  handed_out = report.division().handed_out_to(owner)
  to_go = pile.filter(lot => not handed_out.has(lot))

  <section class="panel slip {color_class(owner)}" tabindex="-1">
    <h2>{name}</h2>
    if owner == :leftover {
      <ul class="leftovers">
        for lot in pile { <li><LotLine club={club} lot={club.lots[lot]}/></li> }
      </ul>
    } else {
      <Checklist title="Still to go" report={report} lots={to_go}>
        <button
          class="small screen-only"
          aria-label="Hand out all of {name}'s slip"
          disabled={not desk.can_mark}
          on.click={desk.hand_out(pile)}
        >
          "Hand out all"
        </button>
      </Checklist>
      <Checklist title="Handed out" report={report} lots={handed_out}>
        <button
          class="small screen-only"
          aria-label="Take back all of {name}'s slip"
          disabled={not desk.can_mark}
          on.click={desk.take_back(pile.map(lot => club.lots[lot].id))}
        >
          "Take back all"
        </button>
      </Checklist>
    }
    <p class="total">
      "{pile.size.with_noun("lot", "lots")} worth {pounds(report.division().value_of(owner))}"
    </p>
    children()
  </section>
}

view Checklist(title: Str, report: Report, lots: List<Int>, children: view()) {
  club = report.club()

  if lots.is_empty() { return }

  <div role="group" aria-label={title}>
    <header><h3>{title}</h3>children()</header>
    <ul>
      for position in lots {
        lot = club.lots[position]
        <li>
          <label>
            <HandOutBox club={club} position={position}/>
            <LotLine club={club} lot={lot}/>
          </label>
        </li>
      }
    </ul>
  </div>
}

// The tick shows at once, and the rest of the page follows with the next report.
pub view HandOutBox(club: Club, position: Int) {
  lot = club.lots[position]

  <input
    type="checkbox"
    aria-label="Handed out: {full_name(club, lot)}"
    checked={desk.worksheet.hand_outs.holder_of(lot.id) is not none}
    disabled={not desk.can_mark}
    on.change={if checked { desk.hand_out([position]) } else { desk.take_back([lot.id]) }}
  />
}

view LotLine(club: Club, lot: Lot) {
  <span>"{full_name(club, lot)} "<small class="muted">"{condition_of(lot)} "</small></span>
  {pounds(lot.value())}
}

view Reckoning(report: Report, member: Int) {
  club = report.club()
  finished =
    report.finished.filter(page => page.member == member).map(page => club.sets[page.set].name)

  for i, payment in report.ledger.made key i {
    if payment.from == member {
      <p>"Already paid {pounds(payment.pence)} to {club.members[payment.to].name}."</p>
    }
    if payment.to == member {
      <p>"Already collected {pounds(payment.pence)} from {club.members[payment.from].name}."</p>
    }
  }
  for i, payment in report.ledger.due key i {
    if payment.from == member {
      <p>"Pay {pounds(payment.pence)} to {club.members[payment.to].name}."</p>
    }
    if payment.to == member {
      <p>"Collect {pounds(payment.pence)} from {club.members[payment.from].name}."</p>
    }
  }
  if not finished.is_empty() { <p class="muted">"This finishes {listed(finished)}."</p> }
}
