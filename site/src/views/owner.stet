import ../report/names { owner_name }
import ../rules/club { Club, Owner }

const member_colors = 8

// This class sets --owner, which is the color that stands for the owner all over the page.
pub fn color_class(owner: Owner) -> HtmlName {
  if owner is :member(member) { "owner-{member % member_colors}" } else { "owner-none" }
}

pub view OwnerTag(club: Club, owner: Owner) {
  <span class="owner-tag {color_class(owner)}">{owner_name(club, owner)}</span>
}
