# Reviews

## 2027-01-09, of commit 7425046
I read all of the program, and tried the built relay on real sockets:
- 3,875 random days with breaks, `HELD` and aborted interviews, making 3,121 of the remedies that
  were listed. One failed, which led to bug 1.
- 138 days of up to 100 people. The slowest replan took 0.74 s, and the slowest `REMEDY` 5 s. Twelve
  `REMEDY`s at once didn't hold up a conversation.
- An overrun into a break on the real clock, with a kill and a restart during the interview. Eight
  recruiters sending the same `HELD`, a second relay on the same data, and data files cut short.
- Strangers, half a line and a half-closed connection, odd Unicode in speech, the longest line, and
  dates from the year 0 to 9999.

I found two bugs. Each day below opens at 13:00.

### Bug 1: both people agree to a listed `STAY`, and it doesn't work
**The candidate doesn't finish.** At 13:05, list this day. The founder, Cara and Dan dial in with
their listed leaving times.

    INTERVIEWER founder 13:00 13:30
    INTERVIEWER bob 16:00 17:00
    INTERVIEW dev vision 30 BY founder
    INTERVIEW ops intro 30 BY founder
    INTERVIEW ops shell 30 BY bob
    CANDIDATE cara dev 13:00 13:30
    CANDIDATE dan ops 13:00 15:00

`REMEDY cara` lists `STAY cara,founder 13:45`, and the recruiter asks both. The founder sends
`LEAVING 13:45`, and a second later so does Cara.
- **Right:** Cara gets through, or else that row isn't listed. NOTES.md's rule 17 says that every
  listed remedy works, and another line says that a `STAY` for both isn't listed when the first
  answer alone would give the room to somebody else.
- **Seen:** on the founder's answer, the founder is connected to Dan until 13:35, though Dan can't
  finish anyway. Both asks end as `agreed`, and Cara is `UNLIKELY cara vision no_time`. `REMEDY cara`
  now wants both until 14:20. If Cara answers first, she gets through.

**Somebody else loses their finish.** At 13:05, list this day. Ann and Cara dial in with their
listed leaving times. Dan is overdue, and the plan gets him through.

    INTERVIEWER ann 13:00 14:00 REST 0
    INTERVIEW dev code 45 BY ann
    CANDIDATE dan dev 13:00 14:30
    CANDIDATE cara dev 13:00 13:45

`REMEDY cara` lists `STAY cara,ann 14:45`. Cara sends `LEAVING 14:45`, and a second later so does Ann.
- **Right:** both candidates get through, or else that row isn't listed. Rule 17 says that a remedy
  costs nobody else their finish, and makes no exception for the overdue.
- **Seen:** on Cara's answer, she's connected to Ann until 13:50. Dan is `UNLIKELY dan code no_time`
  and has no booking, even after Ann's answer. Her extra 45 minutes go unused.

### Bug 2: after a withdrawal, the last interviewer for one interview is used for another
At 13:20, list this day. Bob is 20 minutes late, and Cy has withdrawn, so he's given empty hours as
NOTES.md says. Then Ann and Cara dial in until 17:00.

    INTERVIEWER ann 13:00 17:00
    INTERVIEWER bob 13:00 17:00
    INTERVIEWER cy 15:00 17:00
    INTERVIEW dev code 30 BY ann,bob
    INTERVIEW dev design 30 BY ann,cy
    CANDIDATE cara dev 13:20 17:00
    EXPECT cy 15:00 15:00

- **Right:** Ann conducts `design`, which nobody else now can, and `code` waits for Bob. NOTES.md
  says that an interviewer isn't used for one interview if that would leave another with nobody,
  even while the alternative is late.
- **Seen:** `CONNECTED ann code until 13:50`. Bob then dials in, and after `DONE cara` she's
  `UNLIKELY cara design interviewers_absent`, with an empty plan and over three hours left. She has
  met Ann, so she can't finish unless the role is changed. With `EXPECT cy 13:00 13:00`, which is
  the same withdrawal, Ann conducts `design` and Cara is `ON_TRACK` once Bob comes.

### Known gaps, for the owner to decide
1. **Should a restart keep who has the last place?** NOTES.md says that it doesn't. At 13:05 I listed
   `INTERVIEWER ann 13:10 14:00`, `INTERVIEW dev code 30 BY ann`, `INTERVIEW ops intro 45 BY ann`,
   `CANDIDATE cara dev 13:00 16:00` and `CANDIDATE dan ops 13:00 16:00`. Dan dialed in and had the
   place, and kept it when Cara came late. After a restart it was Cara's, and Dan was `UNLIKELY`.
2. **Should `HELD` refuse a screen that really took place?** If whoever did it isn't listed for it,
   the answer is `not_allowed`. The way round is `ALLOW`, which is for good and for the whole role.
   This is the open question in NOTES.md.
3. **Should `REMEDY` say when it ran out of time?** On a day of 100 people it stopped after 5 s with
   a bare `OK`, just as it does when nothing would help. A recruiter could give up on someone whom a
   change would get through.

## 2027-01-09, of commit 4b7afd6
I read all of the program, and tried the built relay where the review above didn't. Its two bugs and
three questions are still open, and the numbers here go on from them. These showed nothing wrong:
- 964 random days of dialing in, early endings, `ALLOW`, `HELD` and later leaving times. None of
  those cost anyone their finish, unless more finished.
- Days that three earlier versions saved during an interview, and a disk that refuses writes.
- A guest who floods a day of 100 people with requests. Other people's replies took under 20 ms.
- What `CLOSE` leaves on disk. A closed day's names were gone after about two minutes.

I found five bugs. Each day below opens at 13:00, and people dial in with their listed leaving times.

### Bug 3: the only person for one interview is used up on another, while a colleague is free
At 13:00, list this day. `REMEDY cara` lists `STAY founder 14:30`. Ann and the founder dial in, the
recruiter sends `ASK founder 14:35`, and then Cara dials in.

    INTERVIEWER ann 13:00 17:00
    INTERVIEWER founder 13:00 13:40
    INTERVIEW dev screen 30 BY founder,ann
    INTERVIEW dev vision 45 BY founder AFTER screen
    CANDIDATE cara dev 13:00 17:00

- **Right:** Ann conducts the screen. That costs nothing, and lets Cara finish if the founder agrees
  to stay. SPEC.md says that the relay looks ahead to protect scarce interviewers. With the founder
  listed until 13:50, which is also too early for `vision`, it does so.
- **Seen:** the founder conducts the screen while Ann is `WAITING`. The founder sends `LEAVING 17:00`,
  and the ask is `agreed`, but Cara stays `UNLIKELY cara vision no_interviewer`. She has met the
  founder, so only a change to the role can get her through. The founder is also used with
  `BY ann,founder`, if Ann is listed for 13:05 and hasn't come yet.

Bug 2 doesn't need a withdrawal either. On its day, leave out the `EXPECT`, and list Cy for
`16:00 17:00` and Cara for `13:20 15:30`. Ann is used for `code` again, and Cara can't finish.

### Bug 4: an interviewer who's cut off during an interview is still counted on 40 minutes later
At 13:00, list this day. Ann and Cara dial in and are connected, and then Dan dials in. Ann hangs up
at once, and never comes back. I ran this on the real clock.

    INTERVIEWER ann 13:00 17:00
    INTERVIEWER bob 13:00 17:00
    INTERVIEW dev code 10 BY ann
    INTERVIEW ops intro 30 BY ann
    CANDIDATE cara dev 13:00 17:00
    CANDIDATE dan ops 13:00 17:00

- **Right:** `UNLIKELY dan intro interviewers_absent` by 13:17, or by 13:31 if the wait only begins
  after the planned end and her rest. NOTES.md says that the relay waits 15 minutes for someone
  who's cut off, and then plans without them. If Ann hangs up before she's connected, the warning
  is there at 13:17.
- **Seen:** at 13:40, it's still `ON_TRACK dan`, and he's booked with Ann for 14:00. `REMEDY dan` gets
  `ERR not_unlikely`, so the recruiter isn't told that Bob could stand in. After `ABORT cara ann`,
  Dan is booked with Ann for 13:45.

### Bug 5: `ABORT`, or one more interview in a role, gives a candidate's place to somebody else
At 13:00, list this day. Ann and Cara dial in and are connected, and then Bob dials in.

    INTERVIEWER ann 13:00 17:00
    INTERVIEWER bob 13:00 17:00
    INTERVIEWER founder 13:35 14:25
    INTERVIEW dev screen 30 BY ann,bob
    INTERVIEW dev vision 30 BY founder AFTER screen
    INTERVIEW ops intro 30 BY founder
    CANDIDATE cara dev 13:00 17:00

Then list `CANDIDATE dan ops 13:30 17:00`. The founder has time for one of them, so Cara is `ON_TRACK`
and Dan is `UNLIKELY`. Still at 13:00, send `ABORT cara ann`.
- **Right:** Cara keeps her place, with Bob at 13:05 and the founder at 13:40. That's the plan that
  she gets if Dan isn't listed. One candidate finishes either way and nobody is overdue, so by
  NOTES.md the next aim is not to drop someone whom the last plan got through.
- **Seen:** `UNLIKELY cara vision interviewers_busy` and `ON_TRACK dan`. She repeats the screen with
  Bob for nothing. The same swap follows `INTERVIEW dev chat 10 BY bob` in place of the `ABORT`,
  though Bob is free all afternoon.

### Bug 6: `TIGHT` is withdrawn when the first interview starts, though it's still true
At 13:00, list this day. Ann and the founder dial in, and the warning is `TIGHT cara vision`. Then
Cara dials in, and her screen starts.

    INTERVIEWER ann 13:00 17:00
    INTERVIEWER founder 13:00 14:42
    INTERVIEW dev screen 60 BY ann
    INTERVIEW dev vision 30 BY founder AFTER screen
    CANDIDATE cara dev 13:00 17:00

- **Right:** she's still `TIGHT`. README.md says that this means an interview wouldn't fit if each
  took a sixth longer. The screen would then end at 14:10, and `vision` couldn't end before 14:45.
- **Seen:** the recruiter gets `ON_TRACK cara` as the screen starts. Ann's `UNTIL cara 14:10`, which
  is just that sixth, turns it straight into `UNLIKELY cara vision no_time`.

### Bug 7: on a day of 100 people, an interview that fits exactly can be missed
At 13:09, list `i0` to `i45` as `INTERVIEWER i0 13:15 21:00 REST 0`, and `r0` to `r11` as
`INTERVIEW dev r0 30 BY i0,…,i24`, with each odd one `AFTER` the one before. List `c0` to `c49` as
`CANDIDATE c0 dev 13:15 21:00 REST 0`, and then these:

    INTERVIEWER founder 13:11 13:41
    INTERVIEWER bob 13:00 17:00
    INTERVIEW lead vision 30 BY founder
    INTERVIEW ops intro 30 BY bob
    CANDIDATE cara lead 13:11 17:00
    BREAK cara 13:10 1
    CANDIDATE dan ops 13:00 17:00

Give each `iN` and `cN` a 5-minute break in each hour from 14 to 21, at minute 7 × N mod 50. The
founder and Cara dial in at 13:10:10, and `i40` at 13:10:59.95.
- **Right:** Cara is connected to the founder at 13:11, as planned. Both are online and free, and
  README.md says that they're then connected. With no `JOIN` by `i40` (and other breaks), she was.
- **Seen,** in three runs of three: they're never connected, and at 13:11:02 she's
  `UNLIKELY cara vision no_interviewer`. This depends on the machine's speed. A replan took about
  0.55 s here.

### Known gaps, for the owner to decide
4. **Should trying a pass early start an interview?** NOTES.md says that someone who dials in early
   is available. At 13:05 I listed `INTERVIEWER founder 15:00 16:00`,
   `INTERVIEW dev vision 30 BY founder` and `CANDIDATE cara dev 13:00 17:00`, and Cara dialed in. The
   founder dialed in for one second, and they were connected. After `ABORT` they count as having
   met, though neither spoke, so Cara can't finish and `REMEDY` lists nothing.
5. **Should people wait for a no-show when nobody's finish is at stake?** NOTES.md says that two free
   people may be kept waiting. At 13:05 I listed `INTERVIEWER ann 13:00 17:00`,
   `INTERVIEW dev code 60 BY ann`, `INTERVIEW ops intro 15 BY ann`, `CANDIDATE cara dev 13:00 17:00`
   and `CANDIDATE dan ops 13:00 17:00`. Ann and Cara dialed in, and were left `WAITING` so that Dan,
   who was overdue, could go first. There was time for both in either order.
