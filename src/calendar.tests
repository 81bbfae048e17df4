type Small = Int where 0 <= it <= 40
type Short = Int where 1 <= it <= 8

test "an interview is fitted in only with a rest on both sides" {
  var busy = Calendar(0, 100, 5, [])
  busy.book(Span { start: 35, end: 60 })
  free = Calendar(0, 100, 0, [])
  expect first_shared_start(busy, free, 0, 30) == 0
  expect first_shared_start(busy, free, 0, 31) == 65
  expect first_shared_start(busy, free, 0, 36) is none
  expect first_shared_start(Calendar.absent(), free, -50, 1) is none
}

test "it finds the same start as trying every second" (
  booked: [(Bool, Small, Short)],
  rest: Short,
  earliest: Small,
  length: Short,
) {
  var a = Calendar(3, 60, rest, []), b = Calendar(0, 55, 0, [Span { start: 20, end: 25 }])
  for (is_for_a, start, size) in booked {
    edit calendar = if is_for_a { a } else { b }
    calendar.book(Span.lasting(start, size))
  }

  expected = List.filled_by(60, second => second).first_where(second => {
    end = second + length
    second >= max(earliest, 3)
      and end <= 55
      and (end <= 20 or second >= 25)
      and booked.all(((is_for_a, start, size)) => {
        margin = if is_for_a { rest } else { 0 }
        end + margin <= start or start + size + margin <= second
      })
  })

  expect first_shared_start(a, b, earliest, length) == expected
}
