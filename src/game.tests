import ./branch { Door }
import ./helpers { letter, plan_of }
import ./yardstick { brood_given_away }

fn play(edit game: Game, line: Str) -> Report {
  game.give_orders(orders.parse(line, game.branch.level))
  game.play_night()
}

const stay_home = "a14 b25 c36"

test "a game lasts five nights, and the score adds up" {
  var game = Game.new(1, 5), rival = 0
  for night in 1..=5 {
    expect game.night == night and not game.is_over and game.draft == Plan {}
    report = play(edit game, stay_home)
    rival += report.dawn.brood_saved(:rival)
    expect report.score == Score { player: 14 * night, rival }
    expect report.mix.has(Choice { plan: report.dawn.rival, tickets: report.tickets })
  }

  expect game.is_over
}

test "soldiers that are waiting stay home, and join one that's there" {
  var game = Game.new(1, 5)
  report = play(edit game, "d2 c6")
  expect report.stayed_home == plan_of("A-CAB-")
  expect report.dawn.player == plan_of("ADCABC") and report.score.player == 9
}

test "the night doesn't start until a soldier has been sent" {
  var game = Game.new(1, each(1..=6))
  before = copy game
  expect game.play_night() fails :nobody_sent
  expect game == before
}

test "the night doesn't start while a waiting soldier has no room at home" {
  var game = Game.new(1, 5)
  expect play(edit game, "a5 b34 c6") fails :no_room([0, 1], _)
  expect game.draft == plan_of("--BBAC")
  expect game.night == 1
  expect play(edit game, "c1 d2").dawn.player == plan_of("CDBBAC")
}

test "the night doesn't wait for a soldier that the player lacks" {
  var game = Game.new(1, 6)
  expect play(edit game, "a5 b34") fails :no_room([0, 1], _)
  expect play(edit game, "c12").dawn.player == plan_of("CCBBA-")
  expect play(edit game, "a14").stayed_home == plan_of("-BC-B-")
}

test "the computer plays the same plan whatever the player does" {
  seed = u64(each(0..4))
  level = each(1..=6)
  var calm = Game.new(seed, level), restless = Game.new(seed, level)
  restless.give_orders(orders.parse("d4 e3", level))
  restless.clear_draft()
  six = if level == 6 { "" } else { "c6" }
  expect play(edit restless, "d1 e2 f3 g4 b5 {six}").dawn.rival
    == play(edit calm, "a14 b25 c3 {six}").dawn.rival
}

// The player either stays home every night, or plays what a hint drafts.
fn whole_game(seed: u64, takes_hints: Bool = false, level: Level = 5) -> List<Report> {
  var game = Game.new(seed, level), rng = random.new(seed), reports = List<Report>()
  while not game.is_over {
    if takes_hints {
      game.take_hint(edit rng)
    } else {
      game.give_orders(orders.parse(stay_home, level))
    }

    reports.push(game.play_night())
  }

  reports
}

fn twigs_by_night(seed: u64, takes_hints: Bool = false, level: Level = 5) -> List<List<Door>> {
  whole_game(seed, takes_hints, level)
    .map(report => report.dawn.branch.owned_by(none).map(((_, door)) => door))
}

test "a seed gives the same twigs however it's played, and at every level" {
  expect twigs_by_night(2) == twigs_by_night(2, takes_hints: true, level: each(1..=6))
}

test "the twigs differ from night to night, and from seed to seed" {
  nights = twigs_by_night(1) + twigs_by_night(2)
  expect Set.of(nights.map(twigs => twigs.map(twig => twig.width))).size == 10
}

test "a hint gives nothing away about the computer's plan" {
  var game = Game.new(1, 5), rng = random.new(1)
  second = game.commitment.mix[1]
  var other = Game { ..game, commitment: Commitment { mix: [second], choice: second } }
  var other_rng = copy rng
  expect other.commitment.choice != game.commitment.choice
  game.take_hint(edit rng)
  other.take_hint(edit other_rng)
  expect game.draft == other.draft
}

// With seed 287, twig G is 6 wide and holds 6 brood.
fn wastes_soldier_six(plan: Plan, branch: Branch) -> Bool {
  post = plan.post_of(6) else panic("nobody is waiting")
  door = branch.door(post) else panic("no door")
  not plan.heads_at(post).fill(door) and plan.soldiers_at(letter('G')).is_empty()
}

test "the rival doesn't leave a soldier in a gap when it could fill a twig alone" {
  game = Game.new(287, 5)
  expect game.branch.door(letter('G')) == Door { width: 6, brood: 6 }
  expect not game.commitment.mix.any(choice => wastes_soldier_six(choice.plan, game.branch))
}

test "a hint doesn't leave a soldier in a gap when it could fill a twig alone" {
  var game = Game.new(287, 5), rng = random.new(287)
  for _ in 0..60 {
    game.take_hint(edit rng)
    expect not wastes_soldier_six(game.draft, game.branch)
  }
}

test "on every night, the likeliest plan is played about as often as its share says" {
  set_time_limit(120s)
  games = List.filled_by(30, seed => whole_game(u64(seed)))
  for night in 0..5 {
    reports = games.map(game => game[night])
    played = reports.count(report => report.dawn.rival == report.mix[0].plan)
    due = reports.sum(
      report => F64(report.mix[0].tickets) / F64(strategy.total_tickets(report.mix))
    )

    // In 30 fair draws, the standard deviation is under 2.75.
    expect (F64(played) - due).abs() < 7.0
    expect due < 18.0
  }
}

test "the same twigs under other seeds don't bring the same plan" {
  twigs = Game.new(3, 5).branch  // Here the likeliest of about eight plans has half the tickets.
  var plans = List<Plan>(), seed: u64 = 0
  while plans.size < 12 {
    // This finds the seeds that have those twigs, without the cost of starting a game for each.
    seed += 1
    var branch = Branch {}, rng = random.stream(seed, 1)
    branch.add_twigs(1, edit rng)
    if branch != twigs { continue }

    var game = Game.new(seed, 5)
    expect game.branch == twigs
    plans.push(play(edit game, stay_home).dawn.rival)
  }

  expect Set.of(plans).size >= 3
}

test "with nests on the branch too, a perfect reply gains little against the mix" {
  set_time_limit(120s)
  seed = u64(each(0..6))
  takes_hints = seed % 3 != 0
  later = whole_game(seed, takes_hints)[1..].map(report => (report.dawn.branch, report.mix))
  expect later.any(((branch, _)) => branch.owned_by(:rival).size > 3)
  if takes_hints {
    expect later.any(((branch, _)) => branch.owned_by(:player).size > 3)
  }

  losses = later.map(((branch, mix)) => brood_given_away(branch, :rival, mix))
  expect losses.all(loss => loss < 1.0) and losses.sum() / 4.0 < 0.7
}

test "at the other levels too, the rival has a range of plans that a perfect reply gains little on" {
  set_time_limit(120s)
  level = each(1, 2, 3, 4, 6)
  nights = whole_game(u64(level), takes_hints: true, level: level)
  expect nights.all(report => report.mix.size >= 2)
  losses = nights.map(report => brood_given_away(report.dawn.branch, :rival, report.mix))

  // The worst that has been seen at level 5 is 1.21. Here the first night of level 1 has 1.005.
  expect losses.all(loss => loss < 1.21) and losses.sum() / 5.0 < 0.7
}
