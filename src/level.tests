test "each level's soldiers" {
  (level, mine, rivals) = each(
    (1, "123456", "1356"),
    (2, "123456", "23456"),
    (3, "123456", "12356"),
    (4, "123456", "13456"),
    (5, "123456", "123456"),
    (6, "12345", "12356"),
  )

  expect soldiers_of(level, :player).map(soldier => "{soldier}").join("") == mine
  expect soldiers_of(level, :rival).map(soldier => "{soldier}").join("") == rivals
}
