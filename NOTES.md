# Notes

## Open questions
None.

## Rules that must always hold
1. No candidate meets the same interviewer twice, takes an interview before its prerequisites, or
   takes it with someone who may not conduct it. That goes for one that `HELD` records too.
2. An interview starts only if its planned length fits before both people have to leave.
3. A promised break is never shortened. It moves only when an overrun reaches it, or pushes an
   earlier break into it, and no further than it must.
4. Nobody is in two conversations at once, and only their partner hears what they say.
5. The recruiter hears that someone is unlikely to finish as soon as the plan shows it. The obstacle
   that's named is an interview that the candidate still owes and that the same plan leaves out, and
   the cause is true of that interview.
6. A restart forgets no conversation and no promise. Only the recruiter's `CLOSE` replaces the day
   or forgets any of it, and after that nothing that was planned for it is shown or started.
7. An interview keeps the length, the prerequisites and the interviewers that it was given.
8. A guest learns nothing about other people, beyond their own conversations and bookings and
   whether their partner can hear them.
9. When it's one or the other, an overdue candidate doesn't keep a place that would let someone who
   isn't overdue finish.
10. A person's leaving time changes only by their own `JOIN` or `LEAVING`, or by the recruiter's
    `EXPECT` before they've dialed in. So being asked to stay commits them to nothing.
11. Every remedy that's listed works, in whichever order its people answer: made at once, it gets
    that candidate through and costs nobody else their finish. None has someone stay until a time
    that they've declined that day, or later.
12. A candidate is never given an interview that `HELD` has recorded, even after a restart.
    Recording one starts nobody's rest and moves nobody's break.
13. The only person who can still conduct one of a candidate's interviews isn't used up on another
    that somebody else can take, even somebody who's late. Someone who has withdrawn is no
    alternative, and nor is someone who shares too little time with the candidate, after breaks and
    prerequisites. The person is kept even if they, the candidate or both would first have to stay.
    That stay may be of any length, but not until a time that was declined.
14. Someone who is late or cut off is counted on for 15 minutes, and an open conversation never
    keeps the relay counting on them for longer.
    - Meanwhile they're expected within 2 minutes. Afterward the plan does without them until they
      dial in, or until their listed hours if those are still to come.
    - Hanging up for a rest or a break isn't being late. A restart cuts off all who have dialed in.
    - If they're offline in an interview, on either side, the wait begins after their rest. That
      counts from the planned end or the latest `UNTIL`, or from the hang-up if that's later, or
      from the real end if that's sooner. A later ending doesn't begin the wait again, though the
      rest after it is kept whole, and a break that it moves only puts off the wait if it then
      begins within the 15 minutes.
    - A candidate who has never dialed in is overdue 2 minutes after their listed arrival, or after
      the day's opening if that's later, and the relay acts on it within a minute. A break that
      begins before then puts the 2 minutes off until it ends. They stay overdue until they dial in,
      or `EXPECT` gives them an arrival that makes them not yet overdue.

## Other rules
### Conversations and breaks
- Someone who dials in early is available as soon as the day opens.
- Only a conversation's interviewer or the recruiter ends it. An overrun, a leaving time, a dropped
  call or a restart doesn't, and a day can't be closed while one is going on.
- An aborted conversation counts as a meeting, and its interview is still owed.
- A break that a conversation runs into begins when the conversation ends. A rest and a set break
  can run at the same time, and each is kept whole.
- A break can't begin in the past, or overlap another break or the planned length of an interview
  that has started.
- A break, an interview or a person can't be removed, since each is a promise that others may rely
  on. Someone who withdraws sends `LEAVING now`, or is given empty hours with `EXPECT`.
- `HELD` gives the first of these refusals that applies: `no_such_candidate`, `no_such_interviewer`,
  `no_such_interview`, `not_owed`, `not_allowed`, `already_met` and `out_of_order`. Two who are
  talking now have met, and a prerequisite that's still going on isn't done.
- `HELD` is accepted even if it uses up the only interviewer for another of the candidate's
  interviews. The recruiter is then warned of that one.
- The relay's clock counts whole seconds, and goes by the machine's. Times are shown to the minute,
  rounded down.

### Plans
- A plan aims first for the most candidates finishing, overdue or not, and second for the most who
  aren't overdue. Then it avoids dropping someone whom the last plan got through, and then it aims
  for room to overrun, the most interviews and the least waiting. So two free people may be kept
  waiting, and a candidate who can't finish still gets the interviews that cost nobody else their
  finish or their room to overrun.
- A restart forgets the last plan, and so who had a place.
- An overrun is expected to last as long again as it has so far, between 2 and 15 minutes.
- For `TIGHT`, and so for a plan's room to overrun, an interview that's going on takes a sixth
  longer than planned, or as long as it's now expected to if that's more. If `UNTIL` has brought its
  end forward to an earlier minute, that end is taken as it is.

### Warnings
- `interviewers_busy` means that the candidate could finish if there were no other candidates.
  Conversations that have already started still take their time.
- If they couldn't, the obstacle is an interview that couldn't join their booked ones even then,
  though its prerequisites could. If each could but not all together, it's the one that's too many.
  An interview that couldn't be had at all is named ahead of its prerequisites.
- Of several obstacles, those with the fewest interviewers come first, and then the first listed.
- For a cause, an interviewer is needed for another interview only if the candidate's others can't
  do without them.

### Remedies and asks
- A change is only a remedy if the next plan would use it. A plan uses a `STAY` if each person who's
  named has an interview that ends after their old leaving time.
- A `STAY` for two isn't listed at a time when the first answer alone would give the room to
  somebody else, or start an interview that spoils it. A later time may be listed instead. Someone
  who's cut off is taken to dial in when they answer.
- A `STAY` never names someone whose leaving time has come, or whose listed hours are empty. Someone
  with empty hours who dials in anyway goes by their own leaving time, and may be named.
- `REMEDY` changes nothing unless it finds a way through that needs no change, and it doesn't say if
  it ran out of time.
- If a remedy is made as listed within 5 minutes, the next plan keeps everyone whom its trial got
  through, so long as that still fits and drops nobody. That lapses at a restart, or if a leaving
  time, a role, who's listed or who's overdue has changed otherwise. It only binds that one plan.
- An ask is for a whole minute, so `+70` is rounded down to the time that the person is shown. A
  time that has come already is `past`. Asking again for the same time sends the notice again.
- An ask's first ending stands. Someone who has agreed may still leave earlier, and someone who has
  declined may still stay, but the ask keeps its last word.

### Connections
- A guest has one connection, and a new one takes over. The recruiter may have several.
- Speech is never saved. It's refused if the partner is offline or has half a megabyte unread, or if
  it has a control character, such as a tab or a mark that changes the direction of text.
- A client is disconnected if it's a megabyte behind, or if a send to it is stuck for a minute.
- A bad first line closes the connection. Later mistakes don't, apart from a line that's too long.
  A later line that's blank gets no reply.
