// The time that one person has left, as the planner books it up.
import ./clock { Span, Time }

pub type Calendar {
  pub readonly from: Time,
  pub readonly until: Time,
  pub readonly is_absent: Bool = false,
  pub readonly rest: Int,
  blocked: List<Span>,  // In order of their starts. They may overlap.
}

// The breaks have to be in order.
pub fn Calendar.new(from: Time, until: Time, rest: Int, breaks: [Span]) -> Calendar {
  Calendar { from, until, rest, blocked: breaks.filter(span => span.end > from) }
}

// For someone who has left or is no longer waited for. It has room for nothing.
pub fn Calendar.absent() -> Calendar { Calendar { ..Calendar(0, 0, 0, []), is_absent: true } }

pub fn Calendar.extended_to(self, time: Time) -> Calendar {
  Calendar { ..self, until: max(@until, time) }
}

// The rest goes on both sides, since an interview that's fitted in before this one needs it too.
pub fn Calendar.book(edit self, span: Span) {
  widened = Span { start: span.start - @rest, end: span.end + @rest }
  @blocked.insert(@blocked.partition_point(each => each.start < widened.start), widened)
}

// Returns the first time from `earliest` on when both have room for `length` seconds.
pub fn first_shared_start(a: Calendar, b: Calendar, earliest: Time, length: Int) -> Time? {
  var start = max(earliest, max(a.from, b.from))
  while start + length <= min(a.until, b.until) {
    later = b.first_gap(a.first_gap(start, length), length)
    if later == start { return start }
    start = later
  }

  none
}

fn Calendar.first_gap(self, earliest: Time, length: Int) -> Time {
  var start = earliest
  for span in @blocked {
    if start + length <= span.start { break }
    start = max(start, span.end)
  }

  start
}
