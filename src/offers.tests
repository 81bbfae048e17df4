import ./clock { Span }
import ./samples { at, listed_day, pairing }

const setup = """
  INTERVIEWER ann 13:00 14:00
  INTERVIEWER bob 13:00 14:00
  INTERVIEW dev code 30 BY ann
  CANDIDATE cara dev 13:00 16:00
  """

fn terms_of(lines: Str, now: Str = "12:59", day_number: Int = 0) -> Terms {
  Terms(listed_day(lines), day_number, at(now))
}

test "an offer is only for the day that was tried, and only for five minutes" {
  plan = [
    Booking { pairing: pairing("cara", "ann", "code"), span: Span.lasting(at("13:00"), 1800) },
  ]
  var offers = Offers()
  offers.add(Offer { terms: terms_of(setup), plan, made: at("12:59") })
  expect offers.plan_for(terms_of(setup), at("13:04")) == plan
  expect offers.plan_for(terms_of(setup), at("13:04") + 1) is none

  other = each(
    terms_of(setup, day_number: 1),
    terms_of(setup, "13:02"),  // Cara is overdue.
    terms_of("{setup}\nALLOW dev code bob"),
    terms_of("{setup}\nEXPECT ann 13:00 14:01"),
    terms_of("{setup}\nCANDIDATE dan dev 13:00 16:00"),
  )
  expect offers.plan_for(other, at("13:02")) is none
}

fn plan_from(start: Str) -> List<Booking> {
  [Booking { pairing: pairing("cara", "ann", "code"), span: Span.lasting(at(start), 1800) }]
}

test "an offer for two has a plan for after the first answer, and then one that follows on from it" {
  one = terms_of("{setup}\nEXPECT ann 13:00 17:00")
  both = terms_of("{setup}\nEXPECT ann 13:00 17:00\nEXPECT cara 13:00 17:00")
  now = at("12:59")
  var offers = Offers()
  offers.add(Offer {
    terms: both,
    plan: plan_from("13:00"),
    made: now,
    halfway: [
      Halfway { terms: one, plan: plan_from("13:10"), once_both_agree: plan_from("13:20") },
    ],
  })

  expect offers.plan_for(both, now) == plan_from("13:00")
  expect offers.plan_for(one, at("13:05")) is none

  for (terms, start) in [(one, "13:10"), (both, "13:20")] {
    expect offers.plan_for(terms, now) == plan_from(start)
    offers.advance(terms, now)
    expect offers.plan_for(terms, now) is none
  }
}
