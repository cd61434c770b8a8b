import ../reading/lists { Lists }
import ../reading/reader { read_lists }
import ../rules/club { Club }
import ../rules/pins { Pin }

pub fn lists_of(members: [Str], stamps: [Str], gaps: [Str]) -> Lists {
  Lists { members: members.join("\n"), stamps: stamps.join("\n"), gaps: gaps.join("\n") }
}

pub fn read_club(lists: Lists) -> Club { read_lists(lists).club else panic("the lists are valid") }

pub fn club_of(members: [Str], stamps: [Str], gaps: [Str]) -> Club {
  read_club(lists_of(members, stamps, gaps))
}

pub fn pin(club: Club, lot: Int, member: Text?) -> Pin {
  Pin { lot: club.lots[lot].id, title: "", member }
}
