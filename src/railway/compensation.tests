fn payments(rows: [(Str, Str, Int)]) -> List<Payment> {
  rows.map(((from, to, crowns)) => Payment { from, to, crowns })
}

test "payments are summed for each payer and payee, and opposite ones aren't netted" {
  given = payments([("A", "B", 3), ("B", "A", 5), ("C", "A", 0), ("A", "B", 4)])
  expect add_up(given) == payments([("A", "B", 7), ("B", "A", 5)])
}

test "equal payments go by the code points of the payer, and then of the payee" {
  // A dictionary would put "a" before "Z", and UTF-16 would put the last two the other way round.
  sorted = payments([
    ("Z", "a", 1),
    ("Z", "é", 1),
    ("Z z", "Z", 1),
    ("a", "Z", 1),
    ("Ａ", "Z", 1),
    ("🚂", "Z", 1),
  ])

  expect add_up(sorted.reversed()) == sorted
}
