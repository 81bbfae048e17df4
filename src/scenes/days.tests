// The recruiter's lines for the days that scenes in several files list.

// Cara has a screen with Ann, and then `code` with Bob.
pub const small_day = """
  DAY today +00:00 13:00
  INTERVIEWER ann 13:00 17:00
  INTERVIEWER bob 13:00 17:00
  INTERVIEW dev screen 30 BY ann
  INTERVIEW dev code 45 BY bob AFTER screen
  CANDIDATE cara dev 13:00 17:00
  """

// Cara has a screen with Ann, and then `vision` with the founder.
pub fn screen_then_vision(
  founder_leaves: Str = "17:00",
  cara_arrives: Str = "13:00",
  cara_leaves: Str = "17:00",
  screen_minutes: Int = 30,
  vision_by: Str = "founder",
) -> Text {
  """
    DAY today +00:00 13:00
    INTERVIEWER ann 13:00 17:00
    INTERVIEWER founder 13:00 {founder_leaves}
    INTERVIEW dev screen {screen_minutes} BY ann
    INTERVIEW dev vision 30 BY {vision_by} AFTER screen
    CANDIDATE cara dev {cara_arrives} {cara_leaves}
    """
}

// Cara's `vision` couldn't end before 14:05.
pub const founder_leaves_early = screen_then_vision(founder_leaves: "14:00", cara_leaves: "16:00")

// Adds an interviewer who's there all day, and may conduct nothing yet.
pub fn with_spare_bob(lines: Str) -> Text { "{lines}\nINTERVIEWER bob 13:00 17:00" }

// Cara and Dan each need Ann, who by default has time for just one of them.
pub fn room_for_one(
  ann_arrives: Str = "13:00",
  ann_leaves: Str = "13:50",
  code_minutes: Int = 30,
  cara_leaves: Str = "16:00",
) -> Text {
  """
    DAY today +00:00 13:00
    INTERVIEWER ann {ann_arrives} {ann_leaves}
    INTERVIEW dev code {code_minutes} BY ann
    INTERVIEW ops intro 45 BY ann
    CANDIDATE cara dev 13:00 {cara_leaves}
    CANDIDATE dan ops 13:00 16:00
    """
}
