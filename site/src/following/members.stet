// Follows a member through an edit. Case and spacing don't make a new name.
import ../reading/cells { is_same_name }
import ../rules/club { Club }

// A name that's no longer in the club stays as it was.
pub fn spelling_in(club: Club, name: Str) -> Text {
  club.members.first_where(member => is_same_name(member.name, name))?.name else name
}
