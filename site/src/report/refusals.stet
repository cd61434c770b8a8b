// Why an edit of the lists can't be made: it would lose track of something that has really
// happened.
import ../following/handed_out_lots { Whereabouts }
import ../reading/cells { is_same_name }
import ../reading/lists { ListKind }
import ../rules/club { Club }
import ../rules/hand_outs { HandOuts }
import ../rules/ledger { Paid }
import ../rules/lots { LotId }
import ../rules/money { pounds }
import ./names { condition_of, full_name, listed }

// What he'd have to undo first.
pub type Remedy = take_back(lots: List<LotId>) | unmark(Paid)

pub data Refusal { list: ListKind, message: Text, remedy: Remedy }

pub data Refused { refusals: List<Refusal> }

pub fn refusals_for_lots(hand_outs: HandOuts, before: Club, found: Whereabouts) -> List<Refusal> {
  hand_outs.holdings().filter(((lot, _)) => not found.new_ids.has(lot)).map(((lot, holder)) => {
    harm = if found.in_doubt.has(lot) {
      "leave no telling which copy it is"
    } else {
      "remove it, or change its stamps or their conditions"
    }

    Refusal {
      list: :stamps,
      message: "{title_of(before, lot)} has been handed out to {holder}, and this edit would {harm}. Take it back first.",
      remedy: :take_back([lot]),
    }
  })
}

pub fn refusals_for_holders(hand_outs: HandOuts, before: Club, after: Club) -> List<Refusal> {
  var stranded = Map<Text, List<LotId>>()
  for (lot, holder) in hand_outs.holdings() {
    if not is_member(after, holder) { stranded.get_or_insert(holder, []).push(lot) }
  }

  stranded.map((holder, lots) => Refusal {
    list: :members,
    message: "{holder} can't be removed or renamed until you take back what's been handed out to them: {lots.map(lot => title_of(before, lot)).join("; ")}.",
    remedy: :take_back(lots),
  })
}

pub fn refusals_for_payments(paid: [Paid], after: Club) -> List<Refusal> {
  paid.filter_map(payment => {
    names: List<Text> = [payment.from, payment.to]
    gone = names.filter(name => not is_member(after, name))
    if gone.is_empty() { return none }
    Refusal {
      list: :members,
      message: "{listed(gone)} can't be removed or renamed until you unmark the {pounds(payment.pence)} that {payment.from} paid {payment.to}.",
      remedy: :unmark(payment),
    }
  })
}

fn is_member(club: Club, name: Str) -> Bool {
  club.members.any(member => is_same_name(member.name, name))
}

fn title_of(club: Club, id: LotId) -> Text {
  lot = club.lots[club.position_of(id) else return "A lot that isn't in the list"]
  "{full_name(club, lot)} ({condition_of(lot)}, {pounds(lot.value())})"
}
