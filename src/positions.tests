test "a sweep comes in small batches and misses no paper, whichever shelf it begins at" {
  followed = List.filled_by(600, i => PaperId("p{i}"))
  var positions = Positions()
  for paper in followed { positions.put(paper, 0) }

  var sweep = Sweep { next_shelf: each(0, 1, 1_023) }, swept = Set<PaperId>()
  sweep.restart()
  while not sweep.is_done() {
    var batch = Set<PaperId>()
    sweep.add_next_batch(positions, edit batch)
    expect batch.size < 250
    swept.add_all(batch)
  }

  expect swept == Set.of(followed)
}

test "each paper is counted once" (numbers: List<u8>) {
  var positions = Positions()
  for at, number in numbers + numbers { positions.put("p{number}", at) }
  expect positions.size == Set.of(numbers).size
}
