test "each room keeps its own best, and play resumes at the first gap" {
  var progress = Progress()
  for (room, waste) in [(4, 0), (1, 30), (2, 80), (1, 45), (2, 6)] { progress.add(room, waste) }
  expect [1, 2, 3, 4].map(room => progress.best(room)) == [some(30), some(6), none, some(0)]
  expect [1, 3, 4, 13].map(from => progress.first_unfilled(from)) == [3, 3, 5, 13]
}
