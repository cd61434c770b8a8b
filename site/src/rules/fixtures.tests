import ./club { Club, Member }
import ./lots { Stamp, bundle }
import ./money { Pence }

// Ann put in three times what Ben did. The lots are labelled "0", "1" and so on.
pub fn two_members(values: [Pence]) -> Club {
  stamps = List.filled_by(values.size, i => Stamp {
    set: 0,
    space: i,
    condition: "fine",
    grade: :fine,
    value: values[i],
    lot: :joined("{i}"),
  })

  members: List<Member> = [Member { name: "Ann", stake: 300 }, Member { name: "Ben", stake: 100 }]
  Club { members, sets: [], lots: bundle(stamps), pages: [] }
}
