// All that the player reads. Each function returns whole lines, without the last newline.
import ./branch { Branch, Door, Letter, Night, Side, is_home, max_width, night_count }
import ./coach { Review }
import ./dawn { Dawn, will_split }
import ./game { NotReady, Report, Score }
import ./level { Level, even_level, soldiers_of }
import ./orders { Refusal }
import ./strategy { total_tickets }
import ./plan { Plan, Soldier }

const doorway_column = max_width + 4

fn name(letter: Letter) -> Text { "{Char(u8('A' + letter))}" }

// Names a door and its kind, as in "A home".
fn label(letter: Letter, door: Door) -> Text {
  kind = if is_home(letter) { "home" } else if door.owner is none { "twig" } else { "nest" }
  "{name(letter)} {kind}"
}

fn joined(soldiers: [Soldier], separator: Str) -> Text {
  soldiers.map(soldier => "{soldier}").join(separator)
}

// Draws a doorway to scale, with a dot for each part that's open, as in (22333..).
fn doorway(door: Door, soldiers: [Soldier]) -> Text {
  heads = soldiers.map(soldier => "{soldier}".repeat(soldier)).join("")
  "({heads.pad_end(door.width, '.')})".pad_end(doorway_column)
}

// Lists the ways that these soldiers fill a door, from the strongest fit to the weakest.
fn exact_fits(door: Door, soldiers: [Soldier]) -> Text {
  var fits = List<Text>()
  for wider in soldiers.reversed() {
    for narrower in soldiers {
      if narrower < wider and narrower + wider == door.width { fits.push("{narrower}+{wider}") }
    }
  }

  if soldiers.any(soldier => soldier == door.width) { fits.push("{door.width}") }
  fits.join("  ")
}

// A door has its owner's fits. A twig has the player's, and the rival's too if they differ.
fn filled_by(door: Door, level: Level) -> Text {
  player = exact_fits(door, soldiers_of(level, :player))
  rival = exact_fits(door, soldiers_of(level, :rival))
  match door.owner {
    some(:player) => player
    some(:rival) => rival
    none => if player == rival { player } else { "{player}  (rival: {rival})" }
  }
}

fn level_text(level: Level) -> Text {
  player = joined(soldiers_of(level, :player), " ")
  rival = joined(soldiers_of(level, :rival), " ")
  "Level {level}. Your soldiers: {player}. The rival's: {rival}."
}

fn heading(title: Str) -> Text { "\n" + "=== {title} ".pad_end(72, '=') }

fn score_text(score: Score) -> Text { "you {score.player}, rival {score.rival}" }

const door_groups: [(Side?, Str); 3] = [(:player, "Yours"), (none, "Empty"), (:rival, "Rival's")]

// Only a group's first row has its title.
fn row_start(title: Str, index: Int, letter: Letter, door: Door) -> Text {
  (if index == 0 { title } else { "" }).pad_end(9) + label(letter, door)
}

pub fn wait_for(night: Night) -> Text { "\nPress Enter for night {night}." }

pub fn dusk(night: Night, branch: Branch, score: Score) -> Text {
  var lines: List<Text> = [
    heading("Night {night} of {night_count} === Brood saved: {score_text(score)}"),
    level_text(branch.level),
    "         door    brood  width  doorway      filled by, strongest first",
  ]

  for (owner, title) in door_groups {
    for index, (letter, door) in branch.owned_by(owner) {
      note = if will_split(letter, door) { "  (splits at dawn)" } else { "" }
      sizes = "{door.brood}      {door.width}"
      picture = doorway(door, [])
      fits = filled_by(door, branch.level)
      lines.push("{row_start(title, index, letter, door)}      {sizes}  {picture}{fits}{note}")
    }
  }

  lines.push("\nThe rival has committed to its plan.")
  lines.join("\n")
}

// Shows where the player's soldiers stand so far, and asks for what's needed next.
pub fn draft(draft: Plan, branch: Branch) -> Text {
  var lines = List<Text>()
  for (letter, door) in branch.doors() {
    soldiers = draft.soldiers_at(letter)
    if soldiers.is_empty() { continue }
    gap = door.width - soldiers.sum()
    fit = if gap == 0 { "filled, for {door.brood} brood" } else { "a gap of {gap}" }
    lines.push("  {label(letter, door)}  {doorway(door, soldiers)}{fit}")
  }

  waiting = draft.waiting(branch.level, :player)
  lines.push(
    if waiting.is_empty() {
      "Everyone has a doorway. Type go, or move someone."
    } else {
      "Waiting for orders: {joined(waiting, " ")}"
    }
  )

  lines.join("\n")
}

pub fn refusal(reason: Refusal, level: Level) -> Text {
  match reason {
    :not_understood => "Type a door's letter and its soldiers, as in a14 or a14 b25, or type help."
    :no_such_soldier(number) => {
      widest = soldiers_of(level, :player).last() else panic("every level has soldiers")
      "There's no soldier {number}. Yours are 1 to {widest}."
    }
    :named_twice(soldier) =>
      "You named soldier {soldier} twice, and it can stand in just one place."
    :blocked(letter, soldiers, obstacle) => {
      door = name(letter)
      match obstacle {
        :no_such_door => "There's no door {door} tonight."
        :other_colony => "Door {door} is the rival's. Choose one of yours, or an empty twig."
        :too_many => "At most two heads can share door {door}."
        :too_wide => "{joined(soldiers, "+")} is too wide for door {door}."
      }
    }
  }
}

pub fn not_ready(reason: NotReady) -> Text {
  match reason {
    :nobody_sent => "Send at least one soldier first. The rest will stay home."
    :no_room(homes, waiting) => {
      places = homes.map(home => "for {joined(waiting.soldiers_at(home), "+")} at {name(home)}")
      "Not everyone can stay home: there's no room {places.join(", or ")}. Move someone first."
    }
  }
}

fn subject(side: Side) -> Str {
  match side {
    :player => "You"
    :rival => "Rival"
  }
}

// Says why a twig went to this colony, if the other one filled it too.
fn deciding_edge(played: Dawn, winner: Side, letter: Letter, door: Door) -> Str {
  beaten = played.plan_of(winner.other()).heads_at(letter)
  if not beaten.fill(door) {
    ""
  } else if beaten.count == 1 {
    ", two heads to one"
  } else {
    " with a wider head"
  }
}

fn outcome_text(played: Dawn, letter: Letter, door: Door) -> Text {
  split = if will_split(letter, door) { ", then it split" } else { "" }
  match played.outcome(letter, door) {
    :held(side) => "{subject(side)} held it{split}: +{door.brood}"
    :taken(side) =>
      "{subject(side)} took it{deciding_edge(played, side, letter, door)}: +{door.brood}"
    :raided(_) => if is_home(letter) { "raided" } else { "raided, and lost" }
    :deadlocked => "deadlock: nobody took it"
    :unclaimed => "nobody took it"
  }
}

// A colony that sent nobody has a dash, and one that couldn't have has a blank.
fn heads_cell(played: Dawn, side: Side, letter: Letter, door: Door) -> Text {
  soldiers = played.plan_of(side).soldiers_at(letter)
  if not soldiers.is_empty() { return doorway(door, soldiers) }
  (if door.is_open_to(side) { " -" } else { "" }).pad_end(doorway_column)
}

// Writes a plan as the orders that would give it, as in "A14 B25 C36".
fn plan_text(plan: Plan, branch: Branch) -> Text {
  var orders = List<Text>()
  for (letter, _) in branch.doors() {
    soldiers = plan.soldiers_at(letter)
    if not soldiers.is_empty() { orders.push("{name(letter)}{joined(soldiers, "")}") }
  }

  orders.join(" ")
}

fn colony_summary(played: Dawn, side: Side) -> Text {
  taken = played.branch.doors()
    .filter(((letter, door)) => played.outcome(letter, door) == :taken(side))
    .map(((letter, _)) => name(letter))

  nests = if taken.is_empty() { "none" } else { taken.join(" ") }
  plan = plan_text(played.plan_of(side), played.branch)
  "{subject(side)} played {plan}. Nests taken: {nests}. Brood saved: {played.brood_saved(side)}."
}

// Gives a share of the rival's tickets to the nearest percent.
fn chance(tickets: Int, report: Report) -> Text {
  total = total_tickets(report.mix)
  "{(100 * tickets + total / 2) / total}%"
}

// Gives an average to the nearest tenth, with halves away from zero. One that rounds to 0 is +0.0.
fn average(total: Int, count: Int) -> Text {
  tenths = (20 * total.abs() + count) / (2 * count)
  "{if total < 0 and tenths > 0 { "-" } else { "+" }}{tenths / 10}.{tenths % 10}"
}

fn coach_text(review: Review, report: Report) -> Text {
  tickets = total_tickets(report.mix)
  reply = plan_text(review.best_reply, report.dawn.branch)
  verdict = if review.own_lead == review.best_lead {
    "No plan would have done better."
  } else {
    "The best reply was {reply}, at {average(review.best_lead, tickets)}."
  }

  own = average(review.own_lead, tickets)
  "Against that whole mix, your plan's average lead was {own}.\n{verdict}"
}

pub fn dawn(report: Report, review: Review) -> Text {
  played = report.dawn
  var lines = List<Text>()
  if report.stayed_home != Plan {} {
    lines.push("Staying home: {plan_text(report.stayed_home, played.branch)}")
  }

  lines.push(heading("Dawn after night {report.night}"))
  lines.push("         door    your heads   rival's heads")

  for (owner, title) in door_groups {
    for index, (letter, door) in played.branch.owned_by(owner) {
      player = heads_cell(played, :player, letter, door)
      rival = heads_cell(played, :rival, letter, door)
      outcome = outcome_text(played, letter, door)
      lines.push("{row_start(title, index, letter, door)}  {player}{rival}  {outcome}")
    }
  }

  lines.append(["", colony_summary(played, :player), colony_summary(played, :rival)])
  lines.push(
    "The rival had {report.mix.size.with_noun("plan", "plans")} in its mix, "
      + "and gave this one a chance of {chance(report.tickets, report)}."
  )
  lines.push(coach_text(review, report))
  lines.join("\n")
}

// Tonight's mix is never shown, since the player could pick the best answer to it.
pub fn mix(last_night: Report?) -> Text {
  report = last_night else return "The rival's mix stays secret until dawn."
  var lines: List<Text> = ["On night {report.night}, the rival drew from these plans:"]
  for choice in report.mix {
    mark = if choice.plan == report.dawn.rival { "  <- played" } else { "" }
    plan = plan_text(choice.plan, report.dawn.branch)
    lines.push("{chance(choice.tickets, report).pad_start(5)}  {plan}{mark}")
  }

  lines.join("\n")
}

// Adds a line that suggests this level, unless it's off the end of the ladder.
fn suggestion(kind: Str, number: Int) -> Text {
  level = Level.of(number) else return ""
  "\nFor {kind} game, try --level {level}."
}

pub fn ending(score: Score, level: Level) -> Text {
  verdict = if score.player > score.rival {
    "Your colony wins!{suggestion("a harder", level + 1)}"
  } else if score.player < score.rival {
    "The rival colony wins.{suggestion("an easier", level - 1)}"
  } else {
    "It's a draw, and the colonies share the branch."
  }

  "{heading("The last night is over")}\nBrood saved: {score_text(score)}. {verdict}"
}

pub const help = """
  HEADS IN THE DOORWAYS

  Your turtle ant soldiers plug nest holes with their heads. They are named for
  their widths, from 1 to 6, and so are a rival colony's. Each night you both
  send soldiers, in secret, to doors of your own or to empty twigs.
  Whoever saves more brood in five nights wins. If you're new, try --level 1.

  - A door holds only if one head, or a pair, fills its width exactly. Then its
    brood is saved. Any gap lets the raiders in.
  - Fill an empty twig to take it as a nest, and save its brood too. If you both
    fill it, a pair beats a lone head, and between pairs the widest head wins.
    Equal fits are a deadlock, and nobody gets it.
  - A nest wears 1 wider each day, and splits after a night at 9. One that's
    raided is lost, but your three homes are always yours.

    a14 b25  send soldiers 1 and 4 to door A, and soldiers 2 and 5 to door B
    go       play the night; soldiers left waiting stay home (A14 B25 C36)
    hint     draft a strong plan, to play or to change
    clear    call all your soldiers back
    look     show the branch again
    mix      show the plans that the rival drew from last night
    help     show this again
    quit     leave the game
  """

pub fn farewell(score: Score) -> Text { "You leave the branch. Brood saved: {score_text(score)}." }

pub fn replay(seed: u64, level: Level) -> Text {
  option = if level == even_level { "" } else { " --level {level}" }
  "To play these twigs again, start with --seed {seed}{option}."
}
