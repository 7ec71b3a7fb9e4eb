test "the colonies start with the same homes, and nothing else" {
  doors = Branch {}.doors()
  expect doors.map(((letter, _)) => letter) == [0, 1, 2, 23, 24, 25]
  for index in 0..3 {
    expect doors[index].1.owner == :player
    expect doors[index + 3].1 == Door { ..doors[index].1, owner: :rival }
  }
}

test "each night adds four empty twigs of different widths, under new letters" (seed: u32) {
  var branch = Branch {}, rng = random.new(seed)
  for night in 1..=night_count {
    before = branch.doors()
    branch.add_twigs(night, edit rng)
    added = branch.doors().filter(entry => not before.has(entry))
    expect branch.doors().size == before.size + 4
    expect Set.of(added.map(((_, door)) => door.width)).size == 4
    expect added.all(((_, door)) => door.owner is none and 4 <= door.width <= 8)
  }
}

test "any twig can have any width, and any brood in its night's range" {
  (night, least) = each((1, 3), (2, 4), (3, 4), (4, 5), (5, 5))
  var seen = Set<(Letter, Door)>()
  for seed in 0..400 {
    var branch = Branch {}, rng = random.new(seed)
    branch.add_twigs(night, edit rng)
    seen.extend(branch.owned_by(none))
  }

  expect seen.size == 4 * 5 * 4  // That's letters, widths and broods.
  expect seen.all(((_, door)) => least <= door.brood <= least + 3)
}
