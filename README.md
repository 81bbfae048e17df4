# Interview relay

The relay runs an afternoon of interviews for a recruiter. You list the people and the interviews
that each role requires, and everyone dials in and says when they have to leave. Whenever a
conversation ends, the relay replans the rest of the day and connects whoever should go next. It
keeps scarce interviewers for the candidates who need them, and leaves everyone their breaks. It
also tells you early who is unlikely to finish, and which interview is in the way.

To connect two people, the relay tells them both and passes lines of text between them. It carries
no sound or video, but they can send each other a link.

## Starting the relay

    stet build
    RECRUITER_TOKEN=pick-a-long-random-secret tmp/main --listen 127.0.0.1:7000

The day is saved in the folder `data`, or the one that `--data` names, and survives a restart. Each
person opens their own connection, for which `nc 127.0.0.1 7000` will do. It isn't encrypted, so put
a TLS proxy or a VPN in front of it on any network that you don't trust.

## An afternoon from start to finish
In this example, Cara needs a screen with Ann and then a talk about vision with the founder. Each
line begins with whose connection it is. They type what follows `>`, and the relay sends them what
follows `<`. The example all takes place at 13:00 UTC, so your times will differ, and so will your
passes.

First the recruiter signs in and lists the day. A time such as `+240` is that many minutes from now.
Each person who's listed gets a pass of 32 letters and digits, which the recruiter hands on to them.
People usually rest for five minutes after each conversation, but `REST 0` saves you that wait here.

    recruiter > RECRUITER pick-a-long-random-secret
    recruiter < OK recruiter
    recruiter > DAY today +00:00 now
    recruiter < OK 2027-01-08 opens 13:00
    recruiter > INTERVIEWER ann now +240
    recruiter < OK ANNS-PASS
    recruiter < * PERSON ann offline leaves 17:00 EXPECTED at 13:00
    recruiter > INTERVIEWER founder now +45
    recruiter < OK FOUNDERS-PASS
    recruiter < * PERSON founder offline leaves 13:45 EXPECTED at 13:00
    recruiter > INTERVIEW dev screen 30 BY ann
    recruiter < OK
    recruiter > INTERVIEW dev vision 30 BY founder AFTER screen
    recruiter < OK
    recruiter > CANDIDATE cara dev now +180 REST 0
    recruiter < OK CARAS-PASS
    recruiter < * PERSON cara offline leaves 16:00 EXPECTED at 13:00
    recruiter < * UNLIKELY cara vision no_time it wouldn't fit even if nobody else were waiting

That last line warns that Cara won't finish, since the founder is expected to leave too soon. But
the founder dials in with a later leaving time, which puts her on track. Ann dials in too.

    founder   > JOIN FOUNDERS-PASS +120
    founder   < OK founder
    founder   < * WAITING
    founder   < * NEXT none
    founder   < * NEXT cara vision about 13:32
    recruiter < * PERSON founder online leaves 15:00 WAITING
    recruiter < * ON_TRACK cara

    ann       > JOIN ANNS-PASS +240
    ann       < OK ann
    ann       < * WAITING
    ann       < * NEXT cara screen about 13:02
    recruiter < * PERSON ann online leaves 17:00 WAITING

As soon as Cara dials in, she's connected to Ann, and they can talk.

    cara      > JOIN CARAS-PASS +180
    cara      < OK cara
    cara      < * WAITING
    cara      < * NEXT ann screen about 13:02
    cara      < * CONNECTED ann screen until 13:30
    cara      < * PARTNER ann online
    ann       < * CONNECTED cara screen until 13:30
    ann       < * PARTNER cara online
    founder   < * NEXT cara vision about 13:30
    recruiter < * PERSON cara online leaves 16:00 WAITING
    recruiter < * PERSON ann online leaves 17:00 CONNECTED cara screen until 13:30
    recruiter < * PERSON cara online leaves 16:00 CONNECTED ann screen until 13:30

    ann       > SAY cara Hello, Cara!
    ann       < OK
    cara      < * FROM ann Hello, Cara!

An interview lasts until its interviewer ends it. When Ann does, Cara is passed to the founder.

    ann       > DONE cara
    ann       < OK
    ann       < * ENDED cara ann screen done at 13:00
    ann       < * BREAK until 13:05
    ann       < * NEXT none
    cara      < * ENDED cara ann screen done at 13:00
    cara      < * WAITING
    cara      < * CONNECTED founder vision until 13:30
    cara      < * PARTNER founder online
    founder   < * CONNECTED cara vision until 13:30
    founder   < * PARTNER cara online
    recruiter < * ENDED cara ann screen done at 13:00
    recruiter < * PERSON ann online leaves 17:00 BREAK until 13:05
    recruiter < * PERSON cara online leaves 16:00 WAITING
    recruiter < * PERSON founder online leaves 15:00 CONNECTED cara vision until 13:30
    recruiter < * PERSON cara online leaves 16:00 CONNECTED founder vision until 13:30

When the founder ends that one, Cara has finished.

    founder   > DONE cara
    founder   < OK
    founder   < * ENDED cara founder vision done at 13:00
    founder   < * BREAK until 13:05
    founder   < * NEXT none
    cara      < * ENDED cara founder vision done at 13:00
    cara      < * FINISHED
    cara      < * NEXT none
    recruiter < * ENDED cara founder vision done at 13:00
    recruiter < * PERSON founder online leaves 15:00 BREAK until 13:05
    recruiter < * PERSON cara online leaves 16:00 FINISHED

The recruiter can then send `CLOSE`, which erases the day so that another can be listed.

## When the day doesn't go to plan
### A candidate is late
A candidate who has never dialed in is *overdue* once they're 2 minutes late. The relay still waits
15 minutes for them, but if it's one or the other, their place goes to someone who isn't overdue and
can finish in their stead. Coming later doesn't by itself win it back. To hold the place of someone
who has phoned ahead, give them a later arrival with `EXPECT` before they lose it.

### A candidate is unlikely to finish
When Cara is `UNLIKELY`, `REMEDY cara` lists changes that are each enough by themselves:

    - STAY founder 14:10
    - ALLOW dev vision bob

Made at once, each gets her through and costs nobody else their finish. It may go stale as the day
moves on. The listing may be empty, and it is if the relay finds a way through that needs no change.
It then takes that plan.

A stay is until the earliest multiple of five minutes that has five to spare, at most an hour after
the person's leaving time. The shortest stays come first. `STAY cara,founder 14:10` means that both
stay. It's only listed if neither is enough alone, and it works whichever of them answers first.

`ASK founder 14:10` asks someone who has dialed in to stay, and only they and the recruiter hear of
it. It changes nothing until they send `LEAVING 14:10`. If they send `DECLINE`, no remedy has them
stay until then or later. For someone who hasn't dialed in, use `EXPECT`.

### An interviewer is free, but isn't used
A candidate meets each interviewer once. So if only the founder can conduct `vision`, they aren't
given the screen while Ann could take it, even if she's late or comes later. That holds too if the
founder or the candidate would first have to stay longer, unless they've declined to. Where the
founder is only kept for such a stay, they do get the screen if the plan has no room for it with
anybody else, and nobody who's late could take it.

### An interview was held elsewhere
If Cara had her screen with Ann by phone, `HELD cara ann screen` counts it as done, and the relay
replans. It took none of the day's time, so nobody has to have dialed in, and nobody rests after it.
Only the recruiter is told. A record can't be taken back, and only `CLOSE` erases it.

It's still a meeting, so Ann won't conduct another of Cara's interviews. A record is refused if Cara
has done that interview or is having it, if Ann may not conduct it, if the two have met, or if a
prerequisite isn't done. So record several in the order that the role asks for.

## The protocol
Each request gets `OK …` or `ERR code explanation`. A listing's rows come before its `OK`, and begin
with `- `. Notices begin with `* `, and can come at any time between replies.

A time is `14:30` on the day's clock, `+90` for that many minutes from now, or `now`. A name is up
to 32 letters, digits and hyphens. Case only matters in the token and in what's said.

A *guest* is a candidate or an interviewer. Whoever has a guest's pass counts as that guest, even if
it's the recruiter who gave it out.

| The recruiter sends | To |
|-|-|
| `RECRUITER token` | sign in, on the first line |
| `DAY date utc-offset opening-time` | begin a day, as in `DAY 2027-03-01 -08:00 13:00`. The date may be `today` |
| `INTERVIEWER name arrives leaves [REST minutes]` | list someone with their expected hours, and get their pass. They rest after each conversation, for 5 minutes by default |
| `INTERVIEW role name minutes BY interviewer,... [AFTER interview,...]` | add an interview to a role, which may be new |
| `CANDIDATE name role arrives leaves [REST minutes]` | list a candidate, and get their pass |
| `BREAK name time minutes` | promise a break |
| `ALLOW role interview interviewer` | let one more person conduct an interview |
| `EXPECT name arrives leaves` | change the hours of someone who hasn't dialed in |
| `HELD candidate interviewer interview` | record an interview that took place away from the relay |
| `REMEDY candidate` | list the changes that would get them through |
| `ASK name time` | ask someone to stay until then, in place of any earlier ask |
| `PASS name` | replace a pass, and disconnect the old one |
| `DONE candidate interviewer`, `ABORT candidate interviewer` | end a conversation for its interviewer |
| `CLOSE` | erase the day and its passes |

| A candidate or an interviewer sends | To |
|-|-|
| `JOIN pass leaving-time` | dial in, on the first line, or dial back in |
| `SAY partner text` | talk |
| `LEAVING time` | change their leaving time |
| `DECLINE` | say no to an ask |
| `BREAK time minutes` | take a break |
| `UNTIL candidate time` | as the interviewer, say when they now expect to finish |
| `DONE candidate` | as the interviewer, end an interview that's complete |
| `ABORT candidate` | as the interviewer, end one that isn't. Somebody else will have to conduct it |

Anyone can send `STATUS` for the notices that hold now, `PLAN` for the interviews and breaks to
come, and `HELP`. Only the recruiter sees other people's.

| Notice | Meaning |
|-|-|
| `CONNECTED partner interview until 13:30`, `OVERRUN partner interview since 13:30` | you're in a conversation |
| `PARTNER name online`, `PARTNER name offline`, `FROM name text` | your partner is there or not, or said something |
| `ENDED candidate interviewer interview done at 13:32` | a conversation is over. It may be `aborted` instead |
| `BREAK until 13:37`, `WAITING`, `FINISHED`, `LEFT` | you aren't in one |
| `NEXT partner interview about 13:40`, `NEXT none` | what the plan has for you, which may change |
| `ASKED name 14:10 open` | the recruiter asks you to stay. It's sent again as `agreed` once your `LEAVING` or `JOIN` gives that time or a later one, as `declined`, or as `lapsed` when the time comes |
| `BYE reason` | the relay is hanging up |
| `PERSON name online leaves 17:00 STATUS` | for the recruiter: someone's status, as above or `EXPECTED at 14:00` |
| `HELD candidate interviewer interview` | for the recruiter: that interview is recorded as done |
| `ON_TRACK candidate` | for the recruiter: the plan gets them through |
| `TIGHT candidate interview …` | it does, but that interview wouldn't fit if each took a sixth longer, including any that's going on |
| `UNLIKELY candidate interview cause …` | it doesn't, and that interview, which it has no place for, is the obstacle. The cause is `interviewers_busy`, `no_time`, `no_interviewer`, `interviewers_absent` or `candidate_absent` |

## Limits
**Size and speed.** A day has room for 100 people with 20 breaks each, and 50 roles of 12
interviews. A line may have 4,096 bytes. Replanning takes about 20 ms for eight candidates, and
0.4 s for the largest day. It can take three times as long while an overdue candidate has a place
and somebody else has none. For that moment, `PLAN` shows the old plan.

**Plans.**
- The search for a plan is limited, so it may miss a way for someone to finish. On 40 days for one
  candidate whose interviews only just fit, the first plan missed no schedule with 8 interviews, and
  13 of the 40 with 12. A warning may then say that an interview can't fit when it can, or blame
  other candidates who aren't in the way.
- An overdue candidate may keep a place that another could use, if others would have to move too or
  the interviews only just fit.
- After an `ABORT`, or one more interview in a role, a candidate's place can go to somebody else,
  though as many finish either way.
- On a day of 100 people and a busy machine, an interview that fits to the second can be missed.
- Whether somebody could stand in for a scarce interviewer is judged one interview at a time. That
  goes by the two people's hours, breaks and present conversations, and by the soonest that its
  prerequisites could be over. So the founder can still be used up if their colleague turns out to
  be needed by other candidates, or only has a time that another of this candidate's interviews
  needs.
- A guest's interviews are planned around everyone else's, so a late time in their `NEXT` or `PLAN`
  can suggest that an interviewer is busy.

**Remedies.**
- A stay for two is tried in both orders, with any interview that the first answer would start. It
  can still be spoiled by an interview that only falls due while the second answer is awaited.
- `REMEDY` searches for 5 seconds at most and then confirms what it found, so that it answers within
  10 while the day goes on. A day of 30 people took 3 s, and with 100 who compete for the same
  interviewers it can run out of time. It tries the candidate's own interviews first, so it then
  mostly misses changes to other people's.
- It may miss a remedy, or give a later time than need be. This is how it compared with trying every
  change:

| Days | What it missed | Longest search |
|-|-|-|
| 2,000 with three candidates | none of 4,786 remedies | 0.05 s |
| 110 with eight candidates, for one of them each | 7 of 277 remedies, though never all of a candidate's | 1 s |

## What's proved
A rule that's proved holds for every possible day, and not just for those that were tried. The
proofs begin once a line has been understood, and end where a line is queued to be sent. They trust
Stet's libraries, and they don't show that the relay never stops or hangs.

- **Who meets whom.** No candidate meets the same interviewer twice, or is in an interview before
  its prerequisites are done or with someone who may not conduct it. That counts what `HELD`
  recorded, and a recorded interview is never started again.
- **Time.** An interview only starts if its planned length ends by both leaving times and clears
  both people's breaks. Nobody is in two conversations at once, or starts one before their whole
  rest is over.
- **Breaks.** No break is shortened or dropped. One only moves when its owner's overrun reaches it
  or pushes an earlier break into it, and it then begins as soon as that's over.
- **Leaving times.** Only a person's own pass can change theirs, apart from the recruiter's `EXPECT`
  before they've dialed in. Asking them to stay changes nothing but the ask.
- **The day is kept.** People, interviews and breaks are recorded as they were given. Only the
  recruiter's `CLOSE` erases them, and never during a conversation.
- **Warnings.** A candidate is `UNLIKELY` exactly when the plan has no place for an interview that
  they still owe, and the warning names such an interview. A plan's new warnings are queued for each
  of the recruiter's open connections, unless that interview is no longer owed or the day is closed.
- **Being late.** Only a candidate who has never dialed in can be overdue, and not before they're 2
  minutes late. Someone who's offline and has no set break is taken to be absent once their 15
  minutes are up.
- **Remedies.** It isn't proved that a remedy works, only that each passes a check just before it's
  listed. A trial plan has to get the candidate through, along with everyone whom the present plan
  does. A stay has to be for an hour at most, and end before any time that was declined.
- **Privacy.** Given the plan, the notices, `STATUS` and `PLAN` that are worked out for a guest
  depend on nobody else, beyond their own conversations and bookings and whether their partner is
  online. Nor does the refusal of a change that they ask for. What they say is queued only for their
  partner.

The exact statements are the `claim` lines in src/, which `stet prove --list-claims` lists.

## What's only tested
The tests try all of these on examples, and many on hundreds of random days.

- Lines are understood as they were typed, valid requests are accepted, and `EXPECT`, `ASK`,
  `DECLINE` and `UNTIL` record what they were given. The clock is read rightly.
- A pass signs in the right guest, and each connection gets its own lines and nobody else's.
- A change that was confirmed survives a crash or a power failure.
- The relay replans promptly, and connects people when their interview is due and both are online.
  The proofs alone would allow a relay that never connects anyone.
- Plans are good, and can be carried out. On 300 small days, as many finish as under the best of all
  schedules. In simulated afternoons with overruns, more finish than if any two free people were
  connected.
- The only person for an interview isn't used up on another, and a held interview isn't planned. A
  closed day's plan isn't shown in the next.
- People who are late or cut off are waited for as described, and an overdue candidate gives way
  within a minute.
- The cause in a warning is true, and so are `TIGHT` and the other notices.
- `REMEDY` finds remedies, answers in time and holds up nobody else. Each row works once it's made,
  in whichever order two people answer.
- Asking someone to stay changes no plan, and an ask lapses on time.
- The example above runs as shown.

To check it all, run `stet prove --thorough` and then `stet test --thorough --scripts`.
