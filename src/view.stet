// All that the player reads. Each function returns whole lines, without the last newline.
import ./branch { Branch, Door, Letter, Night, Side, is_home, max_width, night_count }
import ./dawn { will_split }
import ./game { Score }
import ./orders { Refusal }
import ./plan { Plan, Soldier, soldier_count }

const doorway_column = max_width + 4

fn name(letter: Letter) -> Text { "{Char(u8('A' + letter))}" }

// Names a door and its kind, as in "A home".
fn label(letter: Letter, door: Door) -> Text {
  kind = if is_home(letter) { "home" } else if door.keeper is none { "twig" } else { "nest" }
  "{name(letter)} {kind}"
}

fn joined(soldiers: [Soldier], separator: Str) -> Text {
  soldiers.map(soldier => "{soldier}").join(separator)
}

// Draws a doorway to scale, with a dot for each part that's open, as in (22333..).
fn doorway(door: Door, soldiers: [Soldier]) -> Text {
  heads = soldiers.map(soldier => "{soldier}".repeat(soldier)).join("")
  "({heads.pad_end(door.width, '.')})".pad_end(doorway_column)
}

// Lists the heads that fill a door, from the strongest fit to the weakest.
fn exact_fits(door: Door) -> Text {
  var fits = List<Text>()
  for wider in reverse 1..=soldier_count {
    if 1 <= door.width - wider < wider { fits.push("{door.width - wider}+{wider}") }
  }

  if door.width <= soldier_count { fits.push("{door.width}") }
  fits.join("  ")
}

fn heading(title: Str) -> Text { "\n" + "=== {title} ".pad_end(72, '=') }

fn score_text(score: Score) -> Text { "you {score.player}, rival {score.rival}" }

const door_groups: [(Side?, Str); 3] = [(:player, "Yours"), (none, "Empty"), (:rival, "Rival's")]

pub fn dusk(night: Night, branch: Branch, score: Score) -> Text {
  var lines: List<Text> = [
    heading("Night {night} of {night_count} === Brood saved: {score_text(score)}"),
    "         door    brood  width  doorway      filled by, strongest first",
  ]

  for (keeper, title) in door_groups {
    for index, (letter, door) in branch.kept_by(keeper) {
      group = if index == 0 { title } else { "" }
      note = if will_split(letter, door) { "  (splits at dawn)" } else { "" }
      sizes = "{door.brood}      {door.width}"
      picture = doorway(door, [])
      lines.push(
        "{group.pad_end(9)}{label(letter, door)}      {sizes}  {picture}{exact_fits(door)}{note}"
      )
    }
  }

  lines.push("\nThe rival has committed to its plan.")
  lines.join("\n")
}

// Shows where the player's soldiers stand so far, and asks for what's needed next.
pub fn draft(draft: Plan, branch: Branch) -> Text {
  var lines = List<Text>()
  for (letter, door) in branch.doors() {
    soldiers = draft.soldiers_at(letter)
    if soldiers.is_empty() { continue }
    gap = door.width - soldiers.sum()
    fit = if gap == 0 { "filled, for {door.brood} brood" } else { "a gap of {gap}" }
    lines.push("  {label(letter, door)}  {doorway(door, soldiers)}{fit}")
  }

  waiting = draft.soldiers_at(none)
  lines.push(
    if waiting.is_empty() {
      "Everyone has a doorway. Type go, or move someone."
    } else {
      "Waiting for orders: {joined(waiting, " ")}"
    }
  )

  lines.join("\n")
}

pub fn refusal(reason: Refusal) -> Text {
  match reason {
    :not_understood => "Type a door's letter and its soldiers, as in a14 or a14 b25, or type help."
    :no_such_soldier(number) => "There's no soldier {number}. Yours are 1 to {soldier_count}."
    :named_twice(soldier) =>
      "You named soldier {soldier} twice, and it can stand in just one place."
    :blocked(order, obstacle) => {
      door = name(order.letter)
      match obstacle {
        :no_such_door => "There's no door {door} tonight."
        :other_colony => "Door {door} is the rival's. Choose one of yours, or an empty twig."
        :too_many => "At most two heads can share door {door}."
        :too_wide => "{joined(order.soldiers, "+")} is too wide for door {door}."
      }
    }
  }
}

pub fn still_waiting(soldiers: [Soldier]) -> Text {
  "Every soldier needs a doorway, even one it can't fill. Still waiting: {joined(soldiers, " ")}"
}
