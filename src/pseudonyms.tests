test "every pseudonym that's free is equally likely" {
  taken: List<Pseudonym> = ["amber-auk", "teal-wren"]
  picks = List.filled_by(1_022, roll => pick(taken, roll))
  expect Set.of(picks + taken).size == 1_024
}

test "once all 1,024 are taken, a pseudonym gets the lowest number that makes it new" {
  var taken = List<Pseudonym>()
  for _ in 0..1_024 { taken.push(pick(taken, 0)) }
  expect taken.all(pseudonym => pseudonym.count("-") == 1)

  for number in 2..5 {
    expect pick(taken, 0) == "amber-auk-{number}"
    taken.push("amber-auk-{number}")
  }

  expect pick(taken, 1_025) == "amber-avocet-2"
}
