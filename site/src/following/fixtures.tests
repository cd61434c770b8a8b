// These tests write a list of stamps on one line, with " / " between its lines.
import ../fixtures/clubs { club_of }
import ../rules/club { Club }

pub fn singles(values: [Int]) -> Text { values.map(value => "A, 1d, fine, {value}").join(" / ") }

pub fn as_lines(stamps: Str) -> Text { stamps.replace(" / ", "\n") }

pub fn club_with(stamps: Str) -> Club { club_of(["Ann, 1"], [as_lines(stamps)], []) }
