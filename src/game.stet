// A game from its first dusk to its last dawn. The computer's plan is private to this module, and
// leaves it only in the report of a night that has been played.
import random
import ./branch { Branch, Letter, Night, Side, arrival_night, night_count }
import ./compare { wastes_no_nest }
import ./dawn { Dawn }
import ./home { staying_home, waiting_at_home }
import ./level { Level, has_soldier }
import ./orders { Order }
import ./plan { Plan, Soldier }
import ./strategy { Choice }

// The brood that each colony has saved.
pub data Score { player: Int = 0, rival: Int = 0 }

data Commitment { mix: List<Choice>, choice: Choice }

pub type Game {
  seed: u64,
  pub readonly night: Night,
  pub readonly branch: Branch,
  pub readonly score: Score,
  pub readonly draft: Plan = Plan {},
  pub readonly is_over: Bool = false,
  commitment: Commitment,
}
  claim @commitment.choice.plan.is_legal(@branch, :rival)
  claim every choice in @commitment.mix { choice.plan.is_legal(@branch, :rival) }
  claim every choice in @commitment.mix { wastes_no_nest(choice.plan, @branch, :rival) }
  claim @commitment.mix.has(@commitment.choice)
  claim @draft.fits(@branch, :player)
  claim every soldier: Soldier {
    if not has_soldier(@branch.level, :player, soldier) { @draft.post_of(soldier) is none }
  }

  claim @branch.has_twigs_of(@night)
  claim has_nothing_after(@branch, @night)

  // No method, even one that's added later, changes the commitment or the branch during a night.
  claim every method {
    if @night == old @night { @commitment == old @commitment and @branch == old @branch }
  }

  claim every method { @branch.level == old @branch.level }

// The letters of later nights' twigs are free, so that those won't replace a nest.
spec fn has_nothing_after(branch: Branch, night: Int) -> Bool {
  every letter: Letter {
    if arrival_night(letter) is some(arrival) and arrival > night { branch.door(letter) is none }
  }
}

pub fn Game.new(seed: u64, level: Level) -> Game {
  claim dusk.calls.size == 1 and dusk returned result
  claim result.night == 1 and not result.is_over and result.seed == seed
  claim result.branch.level == level
  claim result.score.player == 0 and result.score.rival == 0
  claim every soldier: Soldier { result.draft.post_of(soldier) is none }

  dusk(seed, 1, Branch { level }, Score {})
}

// Begins a night. The computer commits here, before there's any draft that it could look at.
// The twigs and the computer have their own streams of random numbers, so a seed gives the same
// twigs however it's played. Stream 0 is left for hints.
fn dusk(seed: u64, night: Night, take branch: Branch, score: Score) -> Game {
  proved require has_nothing_after(branch, night)

  // It draws once from the mix that it built for this branch, and commits to what it drew.
  claim strategy.build_mix(branch: result.branch, side: :rival) returned result.commitment.mix
  claim strategy.draw(mix: result.commitment.mix) returned result.commitment.choice
  claim strategy.draw.calls.size == 1

  var twig_rng = random.stream(seed, night), rival_rng = random.stream(seed, night_count + night)
  branch.add_twigs(night, edit twig_rng)
  mix = strategy.build_mix(branch, :rival, edit rival_rng)
  choice = strategy.draw(mix, edit rival_rng)
  Game { seed, night, branch, score, commitment: Commitment { mix, choice } }
}

pub fn Game.give_orders(edit self, given: [Order]) {
  proved require orders.name_only_the_players(given, @branch.level)
  claim identical(self, Game { ..old self, draft: @draft })
  claim succeeds == orders.are_acceptable(given, @branch)
  claim if succeeds { orders.were_carried_out(given, old @draft, @draft, @branch) }
  claim if fails { @draft == old @draft }

  @draft = orders.carry_out(given, @draft, @branch)
}

pub fn Game.clear_draft(edit self) {
  claim identical(self, Game { ..old self, draft: Plan {} })

  @draft = Plan {}
}

// Replaces the draft with a plan that the computer might play in the player's place. It's worked
// out from the branch alone, so it gives nothing away.
pub fn Game.take_hint(edit self, edit rng: random.Rng) {
  claim identical(self, Game { ..old self, draft: @draft })
  claim @draft.is_legal(@branch, :player) and wastes_no_nest(@draft, @branch, :player)

  mix = strategy.build_mix(@branch, :player, edit rng)
  @draft = strategy.draw(mix, edit rng).plan
}

// Two games with the same branch give the same hint, whatever the computer has committed to in
// each. Nothing calls this, since it's here to be proved.
pub fn hint_keeps_the_secret(take game: Game, take other: Game, edit rng: random.Rng) -> Bool {
  claim result

  if game.branch != other.branch { return true }
  var other_rng = copy rng
  game.take_hint(edit rng)
  other.take_hint(edit other_rng)
  game.draft == other.draft
}

// `score` includes this night, and `tickets` is the share of `mix` that the rival's plan had.
// `stayed_home` is the part of the player's plan that the draft left out.
pub data Report {
  night: Night,
  dawn: Dawn,
  score: Score,
  mix: List<Choice>,
  tickets: Int,
  stayed_home: Plan = Plan {},
}

// Why a night couldn't start. `waiting` has each waiting soldier at its usual home, and `homes` are
// those that have no room for theirs.
pub type NotReady = nobody_sent | no_room(homes: List<Letter>, waiting: Plan)

// Plays the draft against the computer's plan, and moves on to the next dusk if there is one.
// Soldiers that are still waiting stay home. The claims' terms are defined below.
pub fn Game.play_night(edit self) -> Report {
  require not @is_over

  // Any legal draft is played, and a refusal changes nothing.
  claim succeeds == (old self).is_ready()
  claim if (old @draft).is_legal(old @branch, :player) { succeeds }
  claim if fails { identical(self, old self) }

  claim if succeeds { result.is_night_of(old self) }
  claim if succeeds { result.has_legal_plans() }
  claim if succeeds { result.moves_nobody_in(old @draft) }
  claim if succeeds { result.adds_to(old @score) and @score == result.score }

  // The game ends after five nights. Each of the others is followed by just one dusk, so there's no
  // second draw of the computer's plan.
  claim if succeeds { @is_over == (old @night == 5) }
  claim if succeeds and not @is_over { @starts_afresh_after(result) and @seed == old @seed }
  claim if succeeds and not @is_over { dusk.calls.size == 1 and dusk returned self }

  if @draft == Plan {} { fail NotReady.nobody_sent }
  stayed_home = waiting_at_home(@draft, @branch.level)
  whole = @draft.laid_over(stayed_home)
  prove whole == @whole_plan()
  crowded = whole.crowded_doors(@branch)
  prove crowded.is_empty() == whole.fits(@branch, :player)
  if not crowded.is_empty() { fail NotReady.no_room(crowded, stayed_home) }

  played = Dawn { branch: @branch, player: whole, rival: @commitment.choice.plan }
  @score.player += played.brood_saved(:player)
  @score.rival += played.brood_saved(:rival)
  report = Report {
    night: @night,
    dawn: played,
    score: @score,
    mix: @commitment.mix,
    tickets: @commitment.choice.tickets,
    stayed_home,
  }

  if @night == night_count {
    @is_over = true

    // No dusk follows to clear the draft. Without this, a finished game would depend on whether the
    // soldiers stayed home or were sent there, against `staying_home_is_like_being_sent`.
    @draft = whole
  } else {
    self = dusk(@seed, @night + 1, played.next_branch(), @score)
  }

  report
}

// The plan that the player would have typed, to send everyone who is waiting home.
spec fn Game.whole_plan(self) -> Plan { @draft.laid_over(staying_home(@branch.level, :player)) }

// Somebody has been sent, and the homes have room for the rest.
spec fn Game.is_ready(self) -> Bool {
  @draft != Plan {} and @whole_plan().is_legal(@branch, :player)
}

// The game's night was played, with the player's whole plan and the one that was committed to.
spec fn Report.is_night_of(self, game: Game) -> Bool {
  @night == game.night
    and @dawn
      == Dawn { branch: game.branch, player: game.whole_plan(), rival: game.commitment.choice.plan }
    and @mix == game.commitment.mix
    and @tickets == game.commitment.choice.tickets
}

spec fn Report.has_legal_plans(self) -> Bool {
  @dawn.player.is_legal(@dawn.branch, :player) and @dawn.rival.is_legal(@dawn.branch, :rival)
}

// No soldier that the draft placed is moved, and just the others are said to have stayed home.
spec fn Report.moves_nobody_in(self, draft: Plan) -> Bool {
  every soldier: Soldier {
    if draft.post_of(soldier) is some(letter) {
      @dawn.player.post_of(soldier) == letter and @stayed_home.post_of(soldier) is none
    } else {
      @stayed_home.post_of(soldier) == @dawn.player.post_of(soldier)
    }
  }
}

// Each colony gains just the brood behind the doors that it won.
spec fn Report.adds_to(self, earlier: Score) -> Bool {
  @score.player == earlier.player + @dawn.brood_won(:player)
    and @score.rival == earlier.rival + @dawn.brood_won(:rival)
}

// It's the next night, and nobody has orders. All that the dawn left is there, and the only other
// doors are the new twigs.
spec fn Game.starts_afresh_after(self, report: Report) -> Bool {
  @night == report.night + 1
    and (every soldier: Soldier { @draft.post_of(soldier) is none })
    and every letter: Letter {
      if arrival_night(letter) == @night {
        report.dawn.door_tomorrow(letter) is none
      } else {
        @branch.door(letter) == report.dawn.door_tomorrow(letter)
      }
    }
}

// A night in which soldiers stay home has the same report, and leaves the same game, as one in
// which the player drafted that whole plan. Nothing calls this, since it's here to be proved.
pub fn staying_home_is_like_being_sent(take game: Game) -> Bool {
  require not game.is_over
  claim result

  var other = copy game
  report = game.play_night() catch _ { return true }
  other.draft = report.dawn.player
  other_report = other.play_night() catch _ { return false }
  game == other and other_report == Report { ..report, stayed_home: Plan {} }
}
