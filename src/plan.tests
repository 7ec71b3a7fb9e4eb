import ./helpers { branch_with, letter, plan_of }

fn example() -> Branch {
  branch_with([Door { width: 4, brood: 3 }, Door { width: 6, brood: 3, owner: :rival }])
}

test "heads fill a door only if their widths add up to its own" {
  door = Door { width: 5, brood: 3 }
  expect plan_of("A--A--").heads_at(letter('A')) == Heads { count: 2, width: 5, widest: 4 }
  expect plan_of("A--A--").heads_at(letter('A')).fill(door)
  expect plan_of("----A-").heads_at(letter('A')).fill(door)
  expect not plan_of("A-A---").heads_at(letter('A')).fill(door)
  expect plan_of("A-A-B-").waiting(5, :player) == [2, 4, 6]
}

test "a soldier that the colony lacks is never waiting" {
  expect plan_of("A-A-B-").waiting(6, :player) == [2, 4]
  expect Plan {}.waiting(1, :rival) == [1, 3, 5, 6]
}

test "each obstacle" {
  expect Plan {}.obstacle(example(), :player, 4, letter('D')) is none
  expect Plan {}.obstacle(example(), :player, 5, letter('D')) == :too_wide
  expect plan_of("-D----").obstacle(example(), :player, 3, letter('D')) == :too_wide
  expect plan_of("CC----").obstacle(example(), :player, 3, letter('C')) == :too_many
  expect Plan {}.obstacle(example(), :player, 6, letter('E')) == :other_colony
  expect Plan {}.obstacle(example(), :rival, 6, letter('E')) is none
  expect Plan {}.obstacle(example(), :rival, 1, letter('A')) == :other_colony
  expect Plan {}.obstacle(example(), :player, 1, letter('F')) == :no_such_door
}

test "the legal plans are those that trying every assignment finds" {
  (level, side, soldiers) = each(
    (5, Side.player, "123456"),
    (6, Side.player, "12345"),
    (1, Side.rival, "1356"),
    (2, Side.rival, "23456"),
  )

  // These are the doors that are open to the colony.
  letters = if side == :player { "ABCD" } else { "XYZD" }
  widths = [5, 7, 9, 4]
  var expected = Set<Text>()
  for number in 0..4.pow(6) {
    var posts = "", heads = List.filled(4, List<Int>())
    for soldier in 1..=6 {
      if not soldiers.contains("{soldier}") {
        posts.push('-')
        continue
      }

      door = number / 4.pow(soldier - 1) % 4
      posts.push(letters[door])
      heads[door].push(soldier)
    }

    if every door in 0..4 { heads[door].size <= 2 and heads[door].sum() <= widths[door] } {
      expected.add(posts)
    }
  }

  others_nest = Door { width: 6, brood: 3, owner: side.other() }
  plans = legal_plans(branch_with([Door { width: 4, brood: 3 }, others_nest], level), side)
  expect plans.size == expected.size
  for posts in expected { expect plans.has(plan_of(posts)) }
}
