// Staying home: where a soldier spends the night if it has no orders.
import ./branch { Branch, Letter, Side }
import ./level { Level, has_soldier }
import ./plan { Plan, Soldier, soldier_count }

// Where one of the player's soldiers stays. Letters 0, 1 and 2 are A, B and C.
table usual_home(soldier: Soldier) -> Letter {
  1 or 4 => 0
  2 or 5 => 1
  3 or 6 => 2
}

// Returns a plan that posts just the soldiers that are waiting in the player's draft, each at its
// usual home.
pub fn waiting_at_home(draft: Plan, level: Level) -> Plan {
  claim every soldier: Soldier {
    result.post_of(soldier)
      == if draft.post_of(soldier) is none { post_at_home(level, :player, soldier) } else { none }
  }

  var at_home = Plan {}
  for soldier in 1..soldier_count + 1 {
    if has_soldier(level, :player, soldier) and draft.post_of(soldier) is none {
      at_home = at_home.with_post(soldier, usual_home(soldier))
    }
  }

  at_home
}

// This is the spec of `usual_home`, and covers the rival too. It works the home out in another way,
// so that a slip in the table fails the claim above.
//
// A colony's three homes have letters in a row, and its soldiers are dealt out to them in turn. So
// they get 1+4, 2+5 and 3+6, less any soldier that the colony lacks.
spec fn post_at_home(level: Level, side: Side, soldier: Soldier) -> Letter? {
  if not has_soldier(level, side, soldier) { return none }
  first_home = if side == :player { 0 } else { 23 }  // These are the letters A and X.
  home_count = 3
  first_home + (soldier - 1) % home_count
}

// The plan in which all of a colony's soldiers stay home. It's the spec of `waiting_at_home`, which
// returns the part of it that the draft leaves out.
pub spec fn staying_home(level: Level, side: Side) -> Plan {
  Plan {
    posts: [
      post_at_home(level, side, 1),
      post_at_home(level, side, 2),
      post_at_home(level, side, 3),
      post_at_home(level, side, 4),
      post_at_home(level, side, 5),
      post_at_home(level, side, 6),
    ],
  }
}

// Whatever has happened on the branch, each colony can stay home.
pub proof fn staying_home_is_legal(branch: Branch) {
  claim staying_home(branch.level, :player).is_legal(branch, :player)
  claim staying_home(branch.level, :rival).is_legal(branch, :rival)
}
