// The breaks that one person has been promised at set times. A break can move later, but nothing
// here shortens or removes one.
import bytes { Bytes }
import ./clock { Span, Time }
import ./refusal { Refusal }

const max_breaks = 20

pub type Breaks { pub readonly spans: List<Span> = [] }
  // They're in order and apart, so no minute is counted toward two of them.
  // allow(slow-guard): `add` keeps the list short.
  claim every i in 0..@spans.size {
    every j in 0..i { @spans[j].end <= @spans[i].start }
  }

pub Breaks is Bytes

pub fn Breaks.new() -> Breaks { Breaks {} }

pub fn Breaks.avoid(self, span: Span) -> Bool { @spans.all(each => not each.overlaps(span)) }

pub fn Breaks.add(edit self, span: Span) {
  claim succeeds == (old @avoid(span) and old @spans.size < max_breaks)
  claim if fails { identical(self, old self) }
  claim if succeeds {
    any at in 0..=old @spans.size { @spans == (old @spans)[..at] + [span] + (old @spans)[at..] }
  }

  if not @avoid(span) { fail Refusal.clash }
  if @spans.size >= max_breaks { fail Refusal.too_many }
  at = @spans.find_where(each => each.start > span.start) else @spans.size
  @spans.insert(at, span)
}

// Whether a break that was `promised` is still whole as `given`, after a conversation.
spec fn is_honored(promised: Span, given: Span, started: Time, ended: Time) -> Bool {
  if promised.end <= started { return given == promised }
  given.end - given.start == promised.end - promised.start
    and given.start >= max(ended, promised.start)
}

// Returns the breaks as they are after a conversation that lasted from `started` to `ended`. One
// that it ran into begins when it ends, and pushes back those that follow.
pub fn Breaks.after_conversation(self, started: Time, ended: Time) -> Breaks {
  // **Breaks.** Each keeps its whole length, and none of it is spent in the conversation.
  claim result.spans.size == @spans.size
  claim every i in 0..@spans.size { is_honored(@spans[i], result.spans[i], started, ended) }

  // A break moves only if the conversation or a moved break reaches it, and only until that's over.
  claim every i in 0..@spans.size {
    given = result.spans[i]
    follows_moved =
      i > 0 and result.spans[i - 1] != @spans[i - 1] and given.start == result.spans[i - 1].end
    has_reached_any = any span in @spans { started < span.end and span.start < ended }
    given == @spans[i] or (has_reached_any and (given.start == ended or follows_moved))
  }

  var spans = List<Span>(), free_from = ended
  for at, span in @spans {
    invariant spans.size == at and free_from >= ended
    invariant free_from == ended or (at > 0 and free_from == spans[at - 1].end)

    if span.end <= started {
      spans.push(span)
    } else {
      moved = Span.lasting(max(span.start, free_from), span.end - span.start)
      spans.push(moved)
      free_from = moved.end
    }
  }

  Breaks { spans }
}

// Returns the first time from `time` on that isn't in a break.
pub fn Breaks.free_from(self, time: Time) -> Time {
  var free = time
  for span in @spans {
    if span.start <= free < span.end { free = span.end }
  }

  free
}
