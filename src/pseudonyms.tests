test "every pseudonym that's free is equally likely" {
  taken: List<Pseudonym> = ["amber-auk", "teal-wren"]
  picks = List.filled_by(1_022, roll => pick(taken, roll))
  expect Set.of(picks + taken).size == 1_024
}
