# Reviews

## 2027-01-09, of commit 7425046
I read all of the program, and tried the built relay on real sockets:
- 3,875 random days with breaks, `HELD` and aborted interviews, making 3,121 of the remedies that
  were listed. One failed, which led to bug 1.
- 138 days of up to 100 people. The slowest replan took 0.74 s, and the slowest `REMEDY` 5 s. Twelve
  `REMEDY`s at once didn't hold up a conversation.
- An overrun into a break on the real clock, with a kill and a restart during the interview. Eight
  recruiters sending the same `HELD`, a second relay on the same data, and data files cut short.
- Strangers, half a line and a half-closed connection, odd Unicode in speech, the longest line, and
  dates from the year 0 to 9999.

I found two bugs. Each day below opens at 13:00.

### Bug 1: both people agree to a listed `STAY`, and it doesn't work
**The candidate doesn't finish.** At 13:05, list this day. The founder, Cara and Dan dial in with
their listed leaving times.

    INTERVIEWER founder 13:00 13:30
    INTERVIEWER bob 16:00 17:00
    INTERVIEW dev vision 30 BY founder
    INTERVIEW ops intro 30 BY founder
    INTERVIEW ops shell 30 BY bob
    CANDIDATE cara dev 13:00 13:30
    CANDIDATE dan ops 13:00 15:00

`REMEDY cara` lists `STAY cara,founder 13:45`, and the recruiter asks both. The founder sends
`LEAVING 13:45`, and a second later so does Cara.
- **Right:** Cara gets through, or else that row isn't listed. NOTES.md's rule 17 says that every
  listed remedy works, and another line says that a `STAY` for both isn't listed when the first
  answer alone would give the room to somebody else.
- **Seen:** on the founder's answer, the founder is connected to Dan until 13:35, though Dan can't
  finish anyway. Both asks end as `agreed`, and Cara is `UNLIKELY cara vision no_time`. `REMEDY cara`
  now wants both until 14:20. If Cara answers first, she gets through.

**Somebody else loses their finish.** At 13:05, list this day. Ann and Cara dial in with their
listed leaving times. Dan is overdue, and the plan gets him through.

    INTERVIEWER ann 13:00 14:00 REST 0
    INTERVIEW dev code 45 BY ann
    CANDIDATE dan dev 13:00 14:30
    CANDIDATE cara dev 13:00 13:45

`REMEDY cara` lists `STAY cara,ann 14:45`. Cara sends `LEAVING 14:45`, and a second later so does Ann.
- **Right:** both candidates get through, or else that row isn't listed. Rule 17 says that a remedy
  costs nobody else their finish, and makes no exception for the overdue.
- **Seen:** on Cara's answer, she's connected to Ann until 13:50. Dan is `UNLIKELY dan code no_time`
  and has no booking, even after Ann's answer. Her extra 45 minutes go unused.

### Bug 2: after a withdrawal, the last interviewer for one interview is used for another
At 13:20, list this day. Bob is 20 minutes late, and Cy has withdrawn, so he's given empty hours as
NOTES.md says. Then Ann and Cara dial in until 17:00.

    INTERVIEWER ann 13:00 17:00
    INTERVIEWER bob 13:00 17:00
    INTERVIEWER cy 15:00 17:00
    INTERVIEW dev code 30 BY ann,bob
    INTERVIEW dev design 30 BY ann,cy
    CANDIDATE cara dev 13:20 17:00
    EXPECT cy 15:00 15:00

- **Right:** Ann conducts `design`, which nobody else now can, and `code` waits for Bob. NOTES.md
  says that an interviewer isn't used for one interview if that would leave another with nobody,
  even while the alternative is late.
- **Seen:** `CONNECTED ann code until 13:50`. Bob then dials in, and after `DONE cara` she's
  `UNLIKELY cara design interviewers_absent`, with an empty plan and over three hours left. She has
  met Ann, so she can't finish unless the role is changed. With `EXPECT cy 13:00 13:00`, which is
  the same withdrawal, Ann conducts `design` and Cara is `ON_TRACK` once Bob comes.

### Known gaps, for the owner to decide
1. **Should a restart keep who has the last place?** NOTES.md says that it doesn't. At 13:05 I listed
   `INTERVIEWER ann 13:10 14:00`, `INTERVIEW dev code 30 BY ann`, `INTERVIEW ops intro 45 BY ann`,
   `CANDIDATE cara dev 13:00 16:00` and `CANDIDATE dan ops 13:00 16:00`. Dan dialed in and had the
   place, and kept it when Cara came late. After a restart it was Cara's, and Dan was `UNLIKELY`.
2. **Should `HELD` refuse a screen that really took place?** If whoever did it isn't listed for it,
   the answer is `not_allowed`. The way round is `ALLOW`, which is for good and for the whole role.
   This is the open question in NOTES.md.
3. **Should `REMEDY` say when it ran out of time?** On a day of 100 people it stopped after 5 s with
   a bare `OK`, just as it does when nothing would help. A recruiter could give up on someone whom a
   change would get through.
