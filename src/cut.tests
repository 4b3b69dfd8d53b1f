import random

fn cost_of(groups: [Group], sites: [Site]) -> Int {
  groups
    .filter(group => group.members.any(id => sites[id] != sites[group.members[0]]))
    .sum(group => group.cost)
}

test "no other choice is cheaper, or as cheap with another step at the edge" {
  var rng = random.new(each(0..300))
  highest_power = each(0, 52)
  groups = List<Group>.filled_by(rng.below(12), _ => Group {
    members: List<Id>.filled_by(2 + rng.below(2), _ => rng.below(8)),
    cost: (1 + rng.below(9)) << rng.below(highest_power + 1),
  })

  fixed: List<Site?> = [none, none, none, none, none, none, :edge, :origin]
  chosen = cheapest_sites(groups, fixed)
  for bits in 0..64 {
    other = List<Site>.filled_by(8, id => fixed[id] else Site.all[(bits >> id) & 1])
    expect cost_of(groups, chosen) <= cost_of(groups, other)
    if cost_of(groups, chosen) == cost_of(groups, other) {
      for id, site in other { expect site == :origin or chosen[id] == :edge }
    }
  }
}

test "costs may be larger than a capacity" {
  groups = [Group { members: [0, 1], cost: 1 << 55 }, Group { members: [1, 2], cost: 1 << 56 }]
  expect cheapest_sites(groups, [:edge, none, :origin])[1] == :origin
  expect cheapest_sites(groups, [:origin, none, :edge])[1] == :edge
}
