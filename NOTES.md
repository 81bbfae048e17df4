# Notes

## Open questions
None.

## Rules that must always hold
1. No candidate meets the same interviewer twice. An interview that `HELD` records is a meeting.
2. No candidate takes an interview before its prerequisites, or with someone who may not conduct it.
   That goes for one that `HELD` records too.
3. An interview starts only if its planned length fits before both people have to leave.
4. A promised break is never shortened, whatever overruns.
5. Nobody is in two conversations at once, and only my partner hears what I say.
6. The recruiter hears that someone is unlikely to finish, and which interview is the obstacle, as
   soon as the plan shows it.
7. A restart forgets no conversation and no promise.
8. The obstacle in an `UNLIKELY` warning is an interview that the candidate still owes and that the
   same plan leaves out, never one that is booked, going on or done.
9. The cause in that warning is true of that interview.
10. No request but the recruiter's `CLOSE` replaces the day or forgets any of it.
11. An interview keeps the length, the prerequisites and the interviewers that it was given.
12. A break moves only when an overrun reaches it, and no further than it must.
13. A guest learns nothing about other people, beyond their own conversations and bookings and
    whether their partner can hear them.
14. Once a day is closed, nothing that was planned for it is shown or started.
15. When it's one or the other, an overdue candidate doesn't keep a place that would let someone who
    isn't overdue finish.
16. A listed person's leaving time changes only by their own `JOIN` or `LEAVING`, or by the
    recruiter's `EXPECT` for them before they've dialed in. So once I've dialed in, nobody but me
    can change it.
17. Every remedy that's listed works, in whichever order its people answer: made at once, it gets
    that candidate through and costs nobody else their finish.
18. Being asked to stay commits me to nothing, and tells me nothing about anyone else.
19. Once someone has declined a time, no remedy has them stay until then or later, for the rest of
    the day.
20. Once the recruiter has recorded an interview with `HELD`, that candidate is never given it
    again, even after a restart.
21. Recording one starts nobody's rest and moves nobody's break.
22. The only person who can still conduct one of a candidate's interviews isn't used up on another
    that somebody else can take.
23. An open conversation never keeps the relay counting on someone who is offline, once their 15
    minutes are up.

## Other rules
- A break is either a rest after each of a person's conversations, or a break at a set time. If a
  conversation runs into a set break, the break begins when the conversation ends and keeps its
  whole length.
- To connect two people, the relay tells both, and passes lines of text between them. It carries no
  sound or video, but they can send each other a link.
- An overrun is never cut off, even at a leaving time. People end conversations, and the relay only
  says that one is running over.
- A conversation that broke off counts as a meeting. The interview is still owed, and somebody else
  has to conduct it.
- After the ticket's four refusals, `HELD` gives the first of these that applies: `not_allowed` if
  that interviewer may not conduct it, `already_met` if the two have met or are talking now, and
  `out_of_order` if a prerequisite isn't done. One that's still going on isn't done.
- `HELD` is accepted even if it uses up the only interviewer for another of the candidate's
  interviews. The recruiter is then warned of that one.
- When not everyone can finish, the relay gets as many candidates as it can through all of their
  interviews.
- A break, an interview or a person can't be removed, since each is a promise that others may rely
  on. The recruiter can close the day and list it again. Someone who withdraws sends `LEAVING now`,
  or is given empty hours with `EXPECT`.
- The relay's clock counts whole seconds, and goes by the machine's. Times are shown to the minute,
  rounded down.
- A rest and a set break can run at the same time, also after an overrun, and each is kept whole. A
  break that an overrun moves pushes back any break that it then reaches.
- A break can't begin in the past, or overlap another break or the planned length of an interview
  that has started.
- A plan aims first for the most candidates finishing, overdue or not, and second for the most who
  aren't overdue. Then it avoids dropping someone whom the last plan got through, and then it aims
  for room to overrun, the most interviews and the least waiting. So two free people may be kept
  waiting, and a candidate who can't finish still gets the interviews that cost nobody else their
  finish or their room to overrun.
- Being overdue costs a candidate their place only where another finishes in their stead, and coming
  later doesn't by itself win it back. A restart forgets the last plan, and so who had the place.
- An interviewer isn't used for one of a candidate's interviews if that would leave another of them
  with nobody, even while the alternative is late. Someone who has withdrawn is no alternative. Nor
  is someone who shares too little time with the candidate, after breaks and prerequisites.
- Someone is also kept for an interview that only they could conduct if they, the candidate or both
  were to stay, so long as somebody else can fit the other one in, even somebody who's late. The
  stay may be of any length, but not until a time that was declined.
- `interviewers_busy` means that the candidate could finish if there were no other candidates.
  Conversations that have already started still take their time.
- If they couldn't, the obstacle is an interview that couldn't join their booked ones even then,
  though its prerequisites could. If each could but not all together, it's the one that's too many.
  An interview that couldn't be had at all is named ahead of its prerequisites.
- Of several obstacles, those with the fewest interviewers come first, and then the first listed.
- For a cause, an interviewer is needed for another interview only if the candidate's others can't
  do without them.
- Someone who dials in early is available as soon as the day opens.
- Someone who is late or cut off is expected within 2 minutes, for 15 minutes. After that, the plan
  does without them until they dial in, or until their listed hours if those are still to come.
  Hanging up for a rest or a break isn't being late. A restart cuts off all who have dialed in.
- For someone who's offline in an interview, on either side, those 15 minutes begin after their
  rest. That counts from the planned end or the latest `UNTIL`, or from the hang-up if that's later,
  or from the real end if that's sooner. Ending it later doesn't begin the wait again, though the
  rest after the real end is still kept whole. A break that such an ending moves only puts off the
  wait if it then begins within the 15 minutes.
- A candidate who has never dialed in is overdue once 2 of those 15 minutes have passed. That ends
  only when they dial in, or when `EXPECT` gives them an arrival that makes them not yet overdue. An
  interviewer is never overdue. The relay acts on it within a minute, with the usual warnings.
- Those 2 minutes count from the listed arrival, or from the day's opening if that's later. A break
  that begins before they're up puts them off until it ends. One that begins later doesn't stop
  someone from being overdue.
- An overrun is expected to last as long again as it has so far, between 2 and 15 minutes.
- For `TIGHT`, and so for a plan's room to overrun, an interview that's going on takes a sixth
  longer than planned, or as long as it's now expected to if that's more. If `UNTIL` has brought its
  end forward to an earlier minute, that end is taken as it is.
- A change works if, made now, the next plan uses it, gets the candidate through, and still gets
  through everyone whom the present plan does. A plan uses a `STAY` if each person who's named has
  an interview that ends after their old leaving time.
- Two people can't answer at the same instant. So a `STAY` for both isn't listed at a time when the
  first answer alone would give the room to somebody else, or start an interview that spoils it. A
  later time may be listed instead. Someone who's cut off is taken to dial in when they answer.
- A `STAY` never names someone whose leaving time has come, or whose listed hours are empty. Someone
  with empty hours who dials in anyway goes by their own leaving time, and may be named.
- `REMEDY` changes nothing, unless it finds a way through that needs no change. The relay then takes
  that plan, and lists nothing. It doesn't say if it ran out of time.
- If a remedy is made as listed within 5 minutes, the next plan keeps everyone whom its trial got
  through, so long as that still fits and drops nobody. That lapses at a restart, or if a leaving
  time, a role, who's listed or who's overdue has changed otherwise. Later plans go by the usual
  aims, so one that finds a way for more to finish can still drop someone.
- An ask is for a whole minute, so `+70` is rounded down to the time that the person is shown. A
  time that has come already is `past`.
- An ask's first ending stands. Someone who has agreed may still leave earlier, and someone who has
  declined may still stay, but the ask keeps its last word.
- Asking again for the same time sends the notice again.
- A dropped call or a restart doesn't end a conversation. Only its interviewer or the recruiter
  does.
- A guest's `NEXT` and `PLAN` give times, even though those can suggest that an interviewer is busy.
- Whoever has a person's pass counts as that person, even if it's the recruiter who gave it out.
- A guest has one connection, and a new one takes over. The recruiter may have several.
- Speech is never saved. It's refused if the partner is offline or has half a megabyte unread, or if
  it has a control character, such as a tab or a mark that changes the direction of text.
- A client is disconnected if it's a megabyte behind, or if a send to it is stuck for a minute.
- A day can't be closed while a conversation is going on.
- A bad first line closes the connection. Later mistakes don't, apart from a line that's too long.
