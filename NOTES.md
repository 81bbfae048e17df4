# Notes

## Open questions
SPEC.md is a short brief, so these were decided here. The owner may want them otherwise.

- **What is a break?** Both readings are supported: a rest after each of a person's conversations,
  and a break at a set time. If a conversation runs into a set break, the break begins when the
  conversation ends and keeps its whole length.
- **What does it mean to connect two people?** The relay tells both, and passes lines of text
  between them. It carries no sound or video, but they can send each other a link.
- **Is an overrun ever cut off?** No, not even at a leaving time. People end conversations, and the
  relay only says that one is running over.
- **Does a conversation that broke off count as a meeting?** Yes. The interview is still owed, and
  somebody else has to conduct it.
- **Whom does the relay favor when not everyone can finish?** Nobody. It gets as many candidates as
  it can through all of their interviews.

## Rules that must always hold
1. No candidate meets the same interviewer twice.
2. No candidate takes an interview before its prerequisites, or with someone who may not conduct it.
3. An interview starts only if its planned length fits before both people have to leave.
4. A promised break is never shortened, whatever overruns.
5. Nobody is in two conversations at once, and only my partner hears what I say.
6. The recruiter hears that someone is unlikely to finish, and which interview is the obstacle, as
   soon as the plan shows it.
7. A restart forgets no conversation and no promise.
