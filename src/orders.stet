// The player's orders, such as "d24 e6": reading them, and carrying them out on a draft plan.
import ./branch { Branch, Letter }
import ./level { Level, has_soldier }
import ./plan { Obstacle, Plan, Soldier, soldier_count }

// Sends one soldier to one door, so "d24" and "d2 d4" are the same two orders.
pub data Order { letter: Letter, soldier: Soldier }

pub type Refusal =
  | not_understood
  | no_such_soldier(Int)
  | named_twice(Soldier)
  | blocked(letter: Letter, soldiers: List<Soldier>, Obstacle)

spec fn last_door(line: [u8]) -> Letter? {
  match try line.last() {
    'a'..='z' => line[line.size - 1] - 'a'
    'A'..='Z' => line[line.size - 1] - 'A'
    else => last_door(line[..line.size - 1])
  }
}

// Each soldier's digit sends it to the door whose letter came last before that digit.
spec fn orders_in(line: [u8]) -> [Order] {
  last = line.last() else return []
  before = line[..line.size - 1]
  if last is '1'..='6' and last_door(before) is some(letter) {
    orders_in(before) + [Order { letter, soldier: last - '0' }]
  } else {
    orders_in(before)
  }
}

// There's a letter that no digit comes after.
spec fn ends_in_door(line: [u8]) -> Bool {
  last = line.last() else return false
  last.is_letter() or (not last.is_digit() and ends_in_door(line[..line.size - 1]))
}

spec fn may_follow(before: [u8], byte: u8, level: Level) -> Bool {
  if byte.is_letter() { return not ends_in_door(before) }
  if byte is '1'..='6' {
    return last_door(before) is not none and has_soldier(level, :player, byte - '0')
  }

  byte is ' ' | '\t' | ',' | '+'
}

spec fn is_well_formed(line: [u8], level: Level) -> Bool {
  not ends_in_door(line) and every at in 0..line.size { may_follow(line[..at], line[at], level) }
}

pub spec fn name_only_the_players(orders: [Order], level: Level) -> Bool {
  every order in orders { has_soldier(level, :player, order.soldier) }
}

// A line has a door's letter and then a digit for each soldier, for any number of doors. Spaces,
// commas and plus signs are ignored, so "D 2+4, E 6" is the same as "d24e6".
pub fn parse(line: [u8], level: Level) -> List<Order> {
  claim succeeds == is_well_formed(line, level)
  claim if succeeds {
    result == orders_in(line) and name_only_the_players(result, level)
  }

  var orders = List<Order>(), door: Letter? = none, needs_soldier = false
  for at, byte in line {
    invariant orders == orders_in(line[..at]) and door == last_door(line[..at])
    invariant needs_soldier == ends_in_door(line[..at])
    invariant every earlier in 0..at { may_follow(line[..earlier], line[earlier], level) }

    match byte {
      'a'..='z' | 'A'..='Z' => {
        if needs_soldier { fail Refusal.not_understood }
        door = Int(byte.lower_ascii() - 'a')
        needs_soldier = true
      }
      '0'..='9' => {
        letter = door else fail Refusal.not_understood
        digit = Int(byte - '0')
        soldier = Soldier.of(digit) else fail Refusal.no_such_soldier(digit)
        if not has_soldier(level, :player, soldier) { fail Refusal.no_such_soldier(digit) }
        orders.push(Order { letter, soldier })
        needs_soldier = false
      }
      ' ' | '\t' | ',' | '+' => {}
      else => fail Refusal.not_understood
    }
  }

  if needs_soldier { fail Refusal.not_understood }
  orders
}

pub spec fn name_nobody_twice(orders: [Order]) -> Bool {
  every i in 0..orders.size, j in 0..i { orders[i].soldier != orders[j].soldier }
}

// The plan with each soldier that's named at its door, and the others left as they are.
pub spec fn moved(plan: Plan, orders: [Order]) -> Plan {
  claim every soldier: Soldier {
    if orders.all(order => order.soldier != soldier) {
      result.post_of(soldier) == plan.post_of(soldier)
    }
  }

  claim if name_nobody_twice(orders) {
    every order in orders { result.post_of(order.soldier) == order.letter }
  }

  last = orders.last() else return plan
  moved(plan, orders[..orders.size - 1]).with_post(last.soldier, last.letter)
}

// Orders are accepted if the soldiers that they name fit by themselves, whatever the draft is.
pub spec fn are_acceptable(orders: [Order], branch: Branch) -> Bool {
  name_nobody_twice(orders) and moved(Plan {}, orders).fits(branch, :player)
}

// Each soldier that's named is at its door. Any other stays where it was, unless that doorway is
// now too full, and then it's waiting.
pub spec fn were_carried_out(orders: [Order], before: Plan, after: Plan, branch: Branch) -> Bool {
  (every order in orders { after.post_of(order.soldier) == order.letter })
    and every soldier: Soldier {
      if orders.all(order => order.soldier != soldier) {
        after.post_of(soldier)
          == if before.post_of(soldier) is some(letter)
              and moved(before, orders).fits_at(branch, :player, letter) {
                letter
              } else {
                none
              }
      }
    }
}

// Returns the draft as it is after all the orders. Soldiers join those at the door if there's room,
// and otherwise take their place.
pub fn carry_out(orders: [Order], draft: Plan, branch: Branch) -> Plan {
  proved require draft.fits(branch, :player)
  claim succeeds == are_acceptable(orders, branch)
  claim if succeeds { result.fits(branch, :player) }
  claim if succeeds { were_carried_out(orders, draft, result, branch) }

  sent = ordered_posts(orders, branch)

  // Room is judged once everyone has moved, so one line can move soldiers round, in any order.
  crowded = sent.laid_over(draft)
  var next = sent
  for soldier in 1..soldier_count + 1 {
    invariant every other: Soldier {
      next.post_of(other)
        == if other < soldier
            and crowded.post_of(other) is some(letter)
            and crowded.has_room_at(branch, letter) {
              letter
            } else {
              sent.post_of(other)
            }
    }

    if crowded.post_of(soldier) is some(letter) and crowded.has_room_at(branch, letter) {
      next = next.with_post(soldier, letter)
    }
  }

  next
}

// Returns a plan in which only the soldiers that are named have posts.
fn ordered_posts(orders: [Order], branch: Branch) -> Plan {
  claim succeeds == are_acceptable(orders, branch)
  claim if succeeds { result == moved(Plan {}, orders) }

  for order in orders {
    if orders.count(other => other.soldier == order.soldier) > 1 {
      fail Refusal.named_twice(order.soldier)
    }
  }

  var sent = Plan {}
  for done, order in orders {
    invariant sent == moved(Plan {}, orders[..done]) and sent.fits(branch, :player)

    if sent.obstacle(branch, :player, order.soldier, order.letter) is some(obstacle) {
      group = orders.filter(other => other.letter == order.letter).map(other => other.soldier)
      fail Refusal.blocked(order.letter, group, obstacle)
    }

    sent = sent.with_post(order.soldier, order.letter)
  }

  sent
}
