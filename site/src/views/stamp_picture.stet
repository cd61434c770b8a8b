// Draws a lot as little stamps. The lists have no pictures, so these are made up from the names.
import icons { Drawing, Icon }
import ../report/names { stamp_name }
import ../rules/club { Club }
import ../rules/lots { Lot, Stamp }

const most_stamps_drawn = 4

const subjects: List<(Text, Drawing)> = [
  ("crown", icons.crown),
  ("castle", icons.castle),
  ("clipper", icons.sailboat),
  ("ship", icons.ship),
  ("air", icons.plane),
  ("anchor", icons.anchor),
  ("bird", icons.bird),
  ("peak", icons.mountain_snow),
  ("rail", icons.train_front),
  ("flower", icons.flower),
  ("vine", icons.grape),
  ("palm", icons.tree_palm),
  ("fish", icons.fish),
  ("turtle", icons.turtle),
  ("star", icons.moon_star),
]

pub view LotPicture(club: Club, lot: Lot) {
  <span class="picture" class.joined={lot.stamps.size > 1} aria-hidden="true">
    for i, stamp in lot.stamps[..min(lot.stamps.size, most_stamps_drawn)] key i {
      <StampPicture club={club} stamp={stamp}/>
    }
  </span>
}

view StampPicture(club: Club, stamp: Stamp) {
  hue = (stamp.set * 97 + stamp.space * 61 + 20) % 360

  <span class="stamp" class.used={stamp.kind == :used} class.poor={stamp.grade == :poor}>
    <span class="design" style.background-color="oklch(0.47 0.11 {hue})">
      <Icon name={subject_of(club.sets[stamp.set].name)} class="subject"/>
      {stamp_name(club, stamp)}
    </span>
  </span>
}

fn subject_of(set_name: Str) -> Drawing {
  name = set_name.lower_ascii()
  named = subjects.find_where(((word, _)) => name.contains(word))
  subjects[named else (name.bytes.sum(byte => Int(byte)) % subjects.size)].1
}
