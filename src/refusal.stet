// Why a request was refused. The client gets "ERR", the case's name and its explanation.
pub table Refusal     | explanation: Str {
  unknown_command     | "there is no such command for you, and HELP lists yours"
  bad_arguments       | "the words don't fit the command, and HELP shows its form"
  bad_time            | "a time is HH:MM, +MINUTES or now, from 00:00 to 47:59 on the day's clock"
  bad_date            | "a date is YYYY-MM-DD or today, and an offset from UTC is +HH:MM or -HH:MM"
  bad_minutes         | "a length is from 1 to 480 minutes, and a rest may be 0"
  bad_name            | "a name is up to 32 letters, digits and hyphens"
  hours_reversed      | "they would leave before they arrive"
  not_signed_in       | "begin with JOIN pass leaving-time, or RECRUITER token"
  denied              | "that pass or token isn't valid"
  no_day              | "there is no day yet, and DAY begins one"
  day_exists          | "there is a day already, and CLOSE erases it"
  name_taken          | "that name is in use"
  no_such_role        | "there is no such role, and INTERVIEW begins one"
  no_such_interview   | "the role has no such interview, and a prerequisite has to be added first"
  no_such_interviewer | "there is no such interviewer"
  no_such_person      | "there is nobody with that name"
  no_such_candidate   | "there is no such candidate"
  not_owed            | "they have done that interview, or are having it now"
  not_allowed         | "that interviewer may not conduct it, and ALLOW lets them"
  already_met         | "those two have met, and nobody meets the same interviewer twice"
  out_of_order        | "an interview that has to come first isn't done"
  not_unlikely        | "the plan gets them through already"
  past                | "that time has passed"
  clash               | "that overlaps another break, or a conversation"
  no_conversation     | "there is no such conversation going on"
  dialed_in           | "they have dialed in, and their own leaving time stands"
  not_dialed_in       | "they have never dialed in, and EXPECT changes their hours"
  not_later           | "that isn't after their leaving time"
  not_asked           | "there is no open request for you to stay"
  still_talking       | "a conversation is going on"
  bad_text            | "what you say has to be UTF-8, with no control characters"
  not_heard           | "they are offline or far behind, so that wasn't passed on"
  too_many            | "there is no room for another"
  try_later           | "nothing was done, so try again"
  unconfirmed         | "that may or may not have been saved, so check before you repeat it"
}
