# Interview relay

A TCP server that runs an afternoon of interviews. The recruiter lists the people and what each role
requires, and everyone dials in with a leaving time. Whenever a conversation ends, the relay replans
the rest of the day and connects whoever should go next. It keeps scarce interviewers for the
candidates who need them, leaves everyone their breaks, and tells the recruiter who is unlikely to
finish and why.

## Running it

    stet build
    RECRUITER_TOKEN=pick-a-long-random-secret tmp/main --listen 127.0.0.1:7000

The day is saved in the folder `data`, or the one that `--data` names, and survives a restart. The
protocol is lines of text, so `nc 127.0.0.1 7000` will do as a client. It isn't encrypted, so put a
TLS proxy or a VPN in front of it on any network that you don't trust.

The recruiter types this, and gets a pass for each person to hand on:

    RECRUITER pick-a-long-random-secret
    DAY today +00:00 now
    INTERVIEWER ann now +240
    INTERVIEWER founder now +60
    INTERVIEW dev screen 30 BY ann,founder
    INTERVIEW dev vision 30 BY founder AFTER screen
    CANDIDATE cara dev now +180

Before anyone has dialed in, the relay warns `* UNLIKELY cara vision no_time …`, since the founder
will leave too soon. `EXPECT founder now +120` mends that, and it says `* ON_TRACK cara`. Ann and
Cara each send `JOIN their-pass +180`, and are connected. Ann talks with `SAY cara Hello`, and ends
with `DONE cara`. After five minutes' rest, Cara is passed to the founder, who has dialed in too.

A candidate who has never dialed in is *overdue* once they're 2 minutes late. The relay still waits
15 minutes for them, but if it's one or the other, their place goes to someone who isn't overdue.
Coming later doesn't win it back. To hold the place of someone who has phoned ahead, give them a
later arrival with `EXPECT` before they lose it.

### Keeping the only person for an interview
A candidate meets each interviewer once. So if only the founder can conduct `vision`, they aren't
given the screen while Ann could take it, even if she's late or comes later. That holds too if the
founder or the candidate would first have to stay longer, unless they've declined to. Someone who
has withdrawn, or shares too little time with the candidate, is no alternative to the founder.

**This looks only so far ahead.** An alternative is judged one interview at a time, by the two
people's hours, breaks and present conversations, and by the soonest that its prerequisites could be
over. So the founder can still be used up if their alternative turns out to be needed by other
candidates, or only has a time that another of this candidate's interviews needs. Where the founder
is only kept for a stay, they do get the screen if the plan has no room for it with anybody else,
and nobody who's late could take it.

### An interview that was held elsewhere
If Cara had her screen with Ann by phone, `HELD cara ann screen` counts it as done, and the relay
replans. It took none of the day's time, so nobody has to have dialed in, and nobody rests after it.
Guests aren't told. A record can't be taken back, and only `CLOSE` erases it.

It's still a meeting, so Ann won't conduct another of Cara's interviews. A record is refused if Cara
has done that interview or is having it, if Ann may not conduct it, if the two have met, or if a
prerequisite isn't done. So record several in the order that the role asks for.

### Getting someone through
When a candidate is `UNLIKELY`, `REMEDY cara` lists changes that are each enough by themselves:

    - STAY founder 14:10
    - ALLOW dev vision bob

Made at once, each gets her through and costs nobody else their finish. It may go stale as the day
moves on. `STAY cara,founder 14:10` means that both stay, and is only listed if neither is alone. A
stay is until the earliest multiple of five minutes that has five to spare, at most an hour after
the person's leaving time. The shortest stays come first. The listing may be empty, and it is if the
relay finds a way through that needs no change. It then takes that plan.

A stay for two works whichever of them answers first. The relay tries both orders, with any
interview that the first answer would start. **It looks no further than that,** so the stay can
still be spoiled by an interview that only falls due while the second answer is awaited.

`ASK founder 14:10` asks someone who has dialed in to stay, and only they and the recruiter hear of
it. It changes nothing until they send `LEAVING 14:10`. If they send `DECLINE`, no remedy has them
stay until then or later. For someone who hasn't dialed in, use `EXPECT`.

**The search is limited.** It stops after 5 seconds and confirms what it found, so that it answers
within 10 while the day goes on. It may miss a remedy, or give a later time than need be. Measured
against trying every change with the relay's planner:

| Days | What it missed | Longest search |
|-|-|-|
| 2,000 with three candidates | none of 4,786 remedies | 0.05 s |
| 110 with eight candidates, for one of them each | 7 of 277 remedies, though never all of a candidate's | 1 s |

A day of 30 people took 3 s. With 100 who compete for the same interviewers, it can run out of time.
It tries the candidate's own interviews first, so it then mostly misses changes to other people's.

## The protocol
Each request gets `OK …` or `ERR code explanation`. A listing's rows come before its `OK`, and begin
with `- `. Notices begin with `* `, and can come at any time between replies.

A time is `14:30` on the day's clock, `+90` for that many minutes from now, or `now`. A name is up
to 32 letters, digits and hyphens. Case only matters in the token and in what's said.

| The recruiter sends | To |
|-|-|
| `RECRUITER token` | sign in, on the first line |
| `DAY date utc-offset opening-time` | begin a day, as in `DAY 2027-03-01 -08:00 13:00`. The date may be `today` |
| `INTERVIEWER name arrives leaves [REST minutes]` | list someone with their expected hours, and get their pass. They rest after each conversation, for 5 minutes by default |
| `INTERVIEW role name minutes BY interviewer,... [AFTER interview,...]` | add an interview to a role, which may be new |
| `CANDIDATE name role arrives leaves [REST minutes]` | list a candidate, and get their pass |
| `BREAK name time minutes` | promise a break |
| `ALLOW role interview interviewer` | let one more person conduct an interview |
| `EXPECT name arrives leaves` | change the hours of someone who hasn't dialed in |
| `HELD candidate interviewer interview` | record an interview that took place away from the relay |
| `REMEDY candidate` | list the changes that would get them through |
| `ASK name time` | ask someone to stay until then, in place of any earlier ask |
| `PASS name` | replace a pass, and disconnect the old one |
| `DONE candidate interviewer`, `ABORT candidate interviewer` | end a conversation for its interviewer |
| `CLOSE` | erase the day and its passes |

| A candidate or an interviewer sends | To |
|-|-|
| `JOIN pass leaving-time` | dial in, on the first line, or dial back in |
| `SAY partner text` | talk |
| `LEAVING time` | change their leaving time |
| `DECLINE` | say no to an ask |
| `BREAK time minutes` | take a break |
| `UNTIL candidate time` | as the interviewer, say when they now expect to finish |
| `DONE candidate` | as the interviewer, end an interview that's complete |
| `ABORT candidate` | as the interviewer, end one that isn't. Somebody else will have to conduct it |

Anyone can send `STATUS` for the notices that hold now, `PLAN` for the interviews and breaks to
come, and `HELP`. Only the recruiter sees other people's.

| Notice | Meaning |
|-|-|
| `CONNECTED partner interview until 13:30`, `OVERRUN partner interview since 13:30` | you're in a conversation |
| `PARTNER name online`, `PARTNER name offline`, `FROM name text` | your partner is there or not, or said something |
| `ENDED candidate interviewer interview done at 13:32` | a conversation is over. It may be `aborted` instead |
| `BREAK until 13:37`, `WAITING`, `FINISHED`, `LEFT` | you aren't in one |
| `NEXT partner interview about 13:40`, `NEXT none` | what the plan has for you, which may change |
| `ASKED name 14:10 open` | the recruiter asks you to stay. It's sent again as `agreed` once your `LEAVING` or `JOIN` gives that time or a later one, as `declined`, or as `lapsed` when the time comes |
| `BYE reason` | the relay is hanging up |
| `PERSON name online leaves 17:00 STATUS` | for the recruiter: someone's status, as above or `EXPECTED at 14:00` |
| `HELD candidate interviewer interview` | for the recruiter: that interview is recorded as done |
| `ON_TRACK candidate` | for the recruiter: the plan gets them through |
| `TIGHT candidate interview …` | it does, but that interview wouldn't fit if each took a sixth longer, including any that's going on |
| `UNLIKELY candidate interview cause …` | it doesn't, and that interview, which it has no place for, is the obstacle. The cause is `interviewers_busy`, `no_time`, `no_interviewer`, `interviewers_absent` or `candidate_absent` |

A day has room for 100 people with 20 breaks each, and 50 roles of 12 interviews. A line may have
4,096 bytes. Replanning takes about 20 ms for eight candidates, and 0.4 s for the largest day. It
can take three times as long while an overdue candidate has a place and somebody else has none.

## What's proved
**The day** (src/day.stet). The planner only proposes, and the day decides.
- No candidate meets the same interviewer twice, counting the interviews that `HELD` recorded.
- An interview starts only if its prerequisites are done, its interviewer may conduct it, and its
  planned length ends by both leaving times and clears both people's breaks.
- Nobody is in two conversations at once, or starts one before their whole rest has passed since the
  last one really ended.
- No break is ever shortened or dropped, and none overlaps a conversation that has ended.
- A break moves only when its owner's overrun reaches it, or pushes an earlier break into it. It
  then begins as soon as that's over.
- An ask changes nothing about anyone but that person's latest ask. It's agreed only by a leaving
  time that's late enough, and it's agreed or declined only while it's open.
- An interview can be recorded as held if, and only if, it's owed, its prerequisites are done, and
  its interviewer may conduct it and hasn't met the candidate. That candidate then no longer owes it
  and never starts it. Nothing else that anyone owes changes.
- A proposal that keeps all of these rules is accepted, if the day has opened, both people have
  dialed in and the interview is still owed.

**Requests** (src/commands.stet). These proofs begin once a line has been parsed, and are about the
requests that are accepted.
- `INTERVIEW` records the length, every interviewer and every prerequisite. `ALLOW` adds that one
  interviewer to that one interview. Neither changes anything else in any role.
- `HELD` adds that one record. It changes no person and no conversation, so it starts nobody's rest
  and moves nobody's break.
- A new person's role, hours and rest, a guest's leaving time, a break and an ending's outcome are
  recorded as they were given. A guest only ends an interview that they're conducting.

That `EXPECT`, `ASK`, `DECLINE` and `UNTIL` record what they were given is only tested.

**The saved state** (src/state.stet and src/main.stet), for every change that the relay can make.
- Only `CLOSE` erases the day, and only on a connection whose recruiter's token was accepted. It
  erases the passes too, and never a conversation that's going on.
- Until then, the day keeps its clock, its people, their breaks and conversations, and the earliest
  time that each has declined. Every interview keeps its length, prerequisites and interviewers.
- A held interview stays recorded until then too, and is never started for that candidate.
- A start or an ending is saved with the time of that change, except that an ending is never put
  before its start.
- A listed person's leaving time changes only by a `JOIN` or a `LEAVING` with their own pass, or by
  the recruiter's `EXPECT` for them before they've dialed in. No other line is taken for one of
  those, and nothing else marks them as having dialed in. The recruiter gives out the passes, so
  this doesn't stop a recruiter who dials in as somebody else.

These rules are also checked before each save, apart from who may close the day or change a leaving
time.

**Who is overdue** (src/attendance.stet). Only a candidate who has never dialed in can be overdue,
and only from 2 minutes after both their arrival and the day's opening. With no set break, they're
overdue from then on. How a break puts that off, and what the plan does about it, are only tested.

**Who is given up on** (src/attendance.stet). Someone who's offline and has no set break is taken to
be absent once 15 minutes have passed since their listed arrival, the day's opening and their
hang-up, and also since their rest. That rest counts from their last interview's expected end, or
from the hang-up if that's later, whether or not the interview has been ended. How long they're
waited for before that, what a break does, and that the plan does without them, are only tested.

**Warnings** (src/forecast.stet, src/notices.stet and src/switchboard.stet).
- A candidate is `UNLIKELY` exactly when the plan has no place for an interview that they still owe.
  The obstacle is such an interview.
- Whenever a plan is made, its warnings are queued to be sent on every recruiter's connection. One
  is left out only if it was queued already, its obstacle is no longer owed, or the connection is
  being closed. A warning that lapses and comes back is queued again.
- Once its day is closed, a plan is no longer shown to anyone, and none of its warnings is queued.
  That each plan is marked with the right day is only tested.

These proofs stop at the queue, and don't say when a plan is made or that it can be carried out.

**Remedies** (src/trials.stet and src/advisor.stet). It isn't proved that a remedy works. What's
proved is that each change passes a check just before it's listed.
- The relay has a trial plan for it, with a place for every interview that the candidate owes, and
  likewise for everyone whom the present plan gets through.
- A stay ends at most an hour after the person's leaving time, and before any time that they've
  declined. It names nobody whose leaving time has come, or who has empty hours and never dialed in.
- `REMEDY` saves nothing.

It's only tested that any remedy is found, that a row shows the change that was checked, that its
trial plan can be carried out, and that the relay then does as well, in whichever order two people
answer.

**What a guest learns** (src/privacy.stet and src/switchboard.stet).
- Their notices, `STATUS` and `PLAN` depend only on the time, their own hours, breaks, asks,
  conversations and bookings, whether they owe an interview, and whether the partner they're talking
  to is online.
- Whether a change of theirs is refused, and why, depends on nobody else, whomever it names.
- Speech is queued only for the partner. Naming anyone else gets `no_conversation`, whether or not
  they're listed or online.

These proofs are about the lines that are worked out for a guest. That a connection gets its own
guest's lines, and not another's or the recruiter's, is only tested. The proofs don't cover how long
a reply takes, and they take the plan as given. A guest's bookings are planned around everyone else,
so a late `NEXT` can suggest that an interviewer is busy.

All of the proofs are about calls that return. They trust Stet's libraries, such as the store and
the check of the token.

## What's only tested
- That lines are parsed as they were typed, apart from the proofs that no other line is taken for
  `CLOSE`, `EXPECT`, `JOIN` or `LEAVING`. That valid requests are accepted, and that the clock is
  read rightly.
- That a pass signs in the right guest, and that what's queued reaches that connection. On random
  afternoons, guests are sent the same lines whatever a group of strangers does.
- That confirmed changes survive a crash or a power failure.
- That the relay connects people when their interview is due, and only if both are online. The
  proofs would allow an empty plan, or one that's never carried out.
- When someone who's late or cut off is expected. On random days, being offline costs them at most 2
  minutes of the plan until they're given up on.
- That the only person for an interview isn't used up on another. On random days with people who are
  late, have withdrawn, have too little time or later agree to stay, the plan gets through everyone
  who could finish.
- That the relay replans promptly after each change. On random afternoons with a power failure, a
  recruiter who only listens has been warned of just those whom the plan doesn't get through.
- That an overdue candidate gives way, within a minute, and only to someone who finishes in their
  stead. Plans match the best of all schedules on 300 small days, and make every such trade on 100
  days that barely fit and 20 days of 80 candidates. The search is limited, so it may miss a trade
  that needs others to move too, or whose interviews only just fit.
- That a remedy works once it's made. The planner's search is partly random, so the relay keeps the
  plan that it tried for each row, and starts from that if the change is made. On 150 small days,
  the rows and their order match a model that tries every change. On 300 hurried days, each listed
  stay works with its answers a second apart, in either order.
- That `REMEDY` answers in time, and holds up no conversation and no notice, on a day of 100 people.
- That the plan leaves out a held interview and doesn't reuse its interviewer, that the recruiter
  gets the `HELD` notice, and which refusal a record gets. As after any change, `PLAN` shows the old
  plan for the moment that replanning takes.
- That asking changes no plan, and that an ask lapses on time.
- What the other notices say, including `TIGHT`.
- That an obstacle's cause is true. On 300 small crowded days, each warning is checked against every
  schedule that the candidate could have alone. The relay itself uses a limited search, so for a
  role with many tightly packed interviews it may miss such a schedule. It then says that an
  interview can't fit when it can, or blames other candidates who aren't in the way.
- How good the plans are. The search is limited, so it may miss a way for someone to finish. It
  matches the best of all schedules on 300 small days, and gets all eight candidates through 100
  days that barely fit. In simulated afternoons with overruns, more finish in total than if any two
  free people were connected. On 20 overbooked days of 80 candidates, at least as many finish as if
  each were booked in turn. The limit was measured on 40 days for one candidate whose interviews
  only just fit. The first plan missed no schedule with 8 interviews, and 13 of the 40 with 12.
