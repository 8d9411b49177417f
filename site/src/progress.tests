test "each room keeps its own best, and play resumes at the first gap" {
  var progress = Progress()
  for (room, waste) in [(4, 0), (1, 30), (2, 80), (1, 45), (2, 6)] { progress.add(room, waste) }
  expect [1, 2, 3, 4].map(room => progress.best(room)) == [some(30), some(6), none, some(0)]
  expect [1, 3, 4, 13].map(from => progress.first_unfilled(from)) == [3, 3, 5, 13]
}

test "the dreams keep the bests of an old save, and The Winding Key's is kept apart from them" {
  var progress = json.decode<Progress>(`{"records":[{"room":12,"waste":7},{"room":13,"waste":20}]}`)
  first_dream = rooms.designed_count + 1
  expect [12, 13, first_dream].map(number => progress.best(number)) == [some(7), none, some(20)]
  progress.add(13, 0)
  progress.add(first_dream + 1, 3)
  expect progress.records.map(it => (it.room, it.waste)) == [(12, 7), (13, 20), (-1, 0), (14, 3)]
}
