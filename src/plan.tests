import ./helpers { branch_with, letter, plan_of }

fn example() -> Branch {
  branch_with([Door { width: 4, brood: 3 }, Door { width: 6, brood: 3, keeper: :rival }])
}

test "heads fill a door only if their widths add up to its own" {
  door = Door { width: 5, brood: 3 }
  expect plan_of("A--A--").heads_at(letter('A')) == Heads { count: 2, width: 5, widest: 4 }
  expect plan_of("A--A--").heads_at(letter('A')).fill(door)
  expect plan_of("----A-").heads_at(letter('A')).fill(door)
  expect not plan_of("A-A---").heads_at(letter('A')).fill(door)
  expect plan_of("A-A-B-").soldiers_at(none) == [2, 4, 6]
}

test "each obstacle" {
  expect Plan {}.obstacle(example(), :player, 4, letter('D')) is none
  expect Plan {}.obstacle(example(), :player, 5, letter('D')) == :too_wide
  expect plan_of("-D----").obstacle(example(), :player, 3, letter('D')) == :too_wide
  expect plan_of("CC----").obstacle(example(), :player, 3, letter('C')) == :too_many
  expect Plan {}.obstacle(example(), :player, 6, letter('E')) == :other_colony
  expect Plan {}.obstacle(example(), :rival, 6, letter('E')) is none
  expect Plan {}.obstacle(example(), :rival, 1, letter('A')) == :other_colony
  expect Plan {}.obstacle(example(), :player, 1, letter('F')) == :no_such_door
}

test "the legal plans are those that trying every assignment finds" {
  widths = [5, 7, 9, 4]  // These are A to D, the doors that are open to the player.
  var expected = Set<Text>()
  for number in 0..4.pow(6) {
    var posts = "", heads = List.filled(4, List<Int>())
    for soldier in 1..=6 {
      door = number / 4.pow(soldier - 1) % 4
      posts.push("ABCD"[door])
      heads[door].push(soldier)
    }

    if every door in 0..4 { heads[door].size <= 2 and heads[door].sum() <= widths[door] } {
      expected.add(posts)
    }
  }

  plans = legal_plans(example(), :player)
  expect plans.size == expected.size
  for posts in expected { expect plans.has(plan_of(posts)) }
}

test "staying home is always legal" {
  expect legal_plans(Branch {}, :player).has(plan_of("ABCABC"))
  expect legal_plans(Branch {}, :rival).has(plan_of("XYZXYZ"))
}
