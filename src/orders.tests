import ./branch { Door }
import ./helpers { branch_with, letter, plan_of }

// D is an empty twig, 6 wide, and E is one that's 4 wide.
fn after(draft: Str, line: Str, level: Level = 5) -> Plan {
  twigs = branch_with([Door { width: 6, brood: 4 }, Door { width: 4, brood: 4 }], level)
  carry_out(parse(line, level), plan_of(draft), twigs)
}

test "orders can be written in several ways" {
  line = each("d24 e3", "D 2+4, E 3", "d42e3", "\te3 d2 d4 ")
  expect after("------", line) == plan_of("-DED--")
}

test "a soldier that's sent somewhere new leaves its old post" {
  expect after("ABCABC", "d6") == plan_of("ABCABD")
}

test "soldiers join a doorway that has room, and otherwise take it over" {
  expect after("-D----", "d4") == plan_of("-D-D--")
  expect after("-D-D--", "d6") == plan_of("-----D")
  expect after("CC----", "c3") == plan_of("--C---")
}

test "one line can swap soldiers without disturbing their partners" {
  expect after("DCCD--", "d2 c1") == plan_of("CDCD--")
}

test "a door that's named twice gets all its soldiers, or the line is refused" {
  expect after("D-----", "d2 d4") == plan_of("-D-D--")
  expect after("D-----", "d2 e3 d4") == plan_of("-DED--")
  expect after("------", "d3 d4") fails :blocked(3, [3, 4], :too_wide)
  expect after("------", "d1 d2 d3") fails :blocked(3, [1, 2, 3], :too_many)
}

test "lines that aren't orders" {
  line = each("d", "24", "goo", "d2 e", "de2", "d-2", "é2")
  expect after("------", line) fails :not_understood
}

test "orders that can't be carried out" {
  expect after("------", "d7") fails :no_such_soldier(7)
  expect after("------", "d0") fails :no_such_soldier(0)
  expect after("------", "d33") fails :named_twice(3)
  expect after("------", "d2 e2") fails :named_twice(2)
  expect after("------", "e5") fails :blocked(_, _, :too_wide)
  expect after("------", "d34") fails :blocked(_, _, :too_wide)
  expect after("------", "d123") fails :blocked(_, _, :too_many)
  expect after("------", "x5") fails :blocked(_, _, :other_colony)
  expect after("------", "a5 m1") fails :blocked(12, [1], :no_such_door)
}

test "a soldier that the player lacks is refused just as soldier 7 is" {
  line = each("d#", "a3 b#", "d##", "d# e", "d# e0", "x#", "e#", "d12#")
  expect after("------", line.replace("#", "6"), level: 6) fails :no_such_soldier(6)
  expect after("------", line.replace("#", "7"), level: 6) fails :no_such_soldier(7)
}

test "the player can send a soldier that only the rival lacks" {
  expect after("------", "d24", level: 1) == plan_of("-D-D--")
}

test "any bytes are read or refused" (line: List<u8>) {
  orders = parse(line, 5) catch _ { return }
  expect orders.size == line.count(byte => byte.is_digit())
  expect every byte in line {
    if byte.is_letter() {
      orders.any(order => order.letter == byte.lower_ascii() - 'a')
    }
  }
}
