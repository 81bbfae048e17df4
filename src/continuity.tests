// A rule that allows too much is proved too, so these show what each one refuses.
fn spans(pairs: [(Int, Int)]) -> List<Span> { pairs.map(((start, end)) => Span { start, end }) }

// A conversation was planned to end at 40.
fn may_become(given: [(Int, Int)], ended: Time) -> Bool {
  are_pushed_back(spans([(0, 10), (42, 50), (55, 60), (90, 95)]), spans(given), 40, ended)
}

test "a break may move just as far as an overrun pushes it" {
  expect may_become([(0, 10), (42, 50), (55, 60), (90, 95)], 41)
  expect may_become([(0, 10), (45, 53), (55, 60), (90, 95)], 45)
  expect may_become([(0, 10), (49, 57), (57, 62), (90, 95)], 49)
}

test "a break may not move further, earlier or unreached, nor shrink or go" {
  expect not may_become([(0, 10), (46, 54), (55, 60), (90, 95)], 45)
  expect not may_become([(0, 10), (41, 49), (55, 60), (90, 95)], 41)
  expect not may_become([(0, 10), (45, 53), (53, 58), (90, 95)], 45)
  expect not may_become([(0, 10), (45, 53), (55, 60), (97, 102)], 45)
  expect not may_become([(45, 55), (55, 63), (63, 68), (90, 95)], 45)
  expect not may_become([(0, 10), (45, 50), (55, 60), (90, 95)], 45)
  expect not may_become([(0, 10), (45, 53), (55, 60)], 45)
}
