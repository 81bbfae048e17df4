fn breaks_at(spans: [(Int, Int)]) -> Breaks {
  var breaks = Breaks.new()
  for (start, end) in spans { breaks.add(Span { start, end }) }
  breaks
}

test "breaks are kept in order, and may touch but not overlap" {
  expect breaks_at([(30, 40), (10, 20), (20, 30)]) == breaks_at([(10, 20), (20, 30), (30, 40)])
  expect breaks_at([(10, 20), (19, 30)]) fails :clash
}

test "a conversation that ends in time moves no break" {
  breaks = breaks_at([(0, 10), (40, 50)])
  expect breaks.after_conversation(10, 40) == breaks
}

test "an overrun moves the break that it ran into, and the next only as far as it must" {
  breaks = breaks_at([(0, 10), (40, 50), (55, 60), (90, 95)])
  expect breaks.after_conversation(10, 47) == breaks_at([(0, 10), (47, 57), (57, 62), (90, 95)])
}

test "a break that was talked through altogether is still owed" {
  expect breaks_at([(40, 50)]).after_conversation(10, 70) == breaks_at([(70, 80)])
}

test "breaks that touch are waited out together" {
  breaks = breaks_at([(10, 20), (20, 30), (31, 40)])
  expect [9, 10, 29, 30].map(time => breaks.free_from(time)) == [9, 30, 30, 30]
}
