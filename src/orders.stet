// The player's orders, such as "d24 e6": reading them, and carrying them out on a draft plan.
import ./branch { Branch, Letter }
import ./plan { Obstacle, Plan, Soldier }

pub data Order { letter: Letter, soldiers: List<Soldier> }

pub type Refusal =
  | not_understood
  | no_such_soldier(Int)
  | named_twice(Soldier)
  | blocked(Order, Obstacle)

// An order is a door's letter and then a digit for each soldier. Spaces, commas and plus signs
// are ignored, so "D 2+4, E 6" is the same as "d24e6".
pub fn parse(line: [u8]) -> List<Order> {
  var orders = List<Order>()
  for byte in line.lower_ascii() {
    match byte {
      'a'..='z' => orders.push(Order { letter: Int(byte - 'a'), soldiers: [] })
      '0'..='9' => {
        edit order = orders.last() else fail Refusal.not_understood
        digit = Int(byte - '0')
        order.soldiers.push(Soldier.of(digit) else fail Refusal.no_such_soldier(digit))
      }
      ' ' | '\t' | ',' | '+' => {}
      else => fail Refusal.not_understood
    }
  }

  if orders.any(order => order.soldiers.is_empty()) { fail Refusal.not_understood }
  orders
}

// Returns the draft as it is after all the orders. Soldiers join those at the door if there's room,
// and otherwise take their place.
pub fn carry_out(orders: [Order], draft: Plan, branch: Branch) -> Plan {
  proved require draft.fits(branch, :player)
  claim if succeeds { result.fits(branch, :player) }

  named = orders.flat_map(order => order.soldiers)
  for soldier in named {
    if named.count(other => other == soldier) > 1 { fail Refusal.named_twice(soldier) }
  }

  // Calling them all back first lets one line move soldiers round, in any order.
  var next = draft.without(named)
  for order in orders {
    next = joined(next, order, branch) catch _ {
      joined(next.without(next.soldiers_at(order.letter)), order, branch)
    }
  }

  next
}

fn joined(draft: Plan, order: Order, branch: Branch) -> Plan {
  proved require draft.fits(branch, :player)
  claim if succeeds { result.fits(branch, :player) }

  var next = draft
  for soldier in order.soldiers {
    if next.obstacle(branch, :player, soldier, order.letter) is some(obstacle) {
      fail Refusal.blocked(order, obstacle)
    }

    next = next.with_post(soldier, order.letter)
  }

  next
}
