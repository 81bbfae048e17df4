// A candidate needs a different interviewer for each interview. So giving one interview to Ann can
// leave another with nobody, however much time there is. This finds the choices that can't.

// `options` lists the possible interviewers for each interview. Returns those that leave as many
// interviews coverable as there were.
pub fn safe_options(options: [List<Size>]) -> List<List<Size>> {
  most = coverable(options)
  List.filled_by(options.size, interview => options[interview].filter(interviewer => {
    var others = options.map(list => list.filter(each => each != interviewer))
    _ = others.remove(interview)
    coverable(others) == most - 1
  }))
}

// The size of a largest matching, found by augmenting paths.
pub fn coverable(options: [List<Size>]) -> Int {
  var interview_of = Map<Size, Size>()
  for interview in 0..options.size {
    var tried = Set<Size>()
    _ = assign(options, interview, edit interview_of, edit tried)
  }

  interview_of.size
}

// Finds someone for an interview, moving other interviews to other people if it has to.
fn assign(
  options: [List<Size>],
  interview: Size,
  edit interview_of: Map<Size, Size>,
  edit tried: Set<Size>,
) -> Bool {
  for interviewer in options[interview] {
    if not tried.add(interviewer) { continue }
    displaced = interview_of.get(interviewer)

    // allow(may-not-terminate): each level adds an interviewer to `tried`.
    if displaced is some(other) and not assign(options, other, edit interview_of, edit tried) {
      continue
    }

    interview_of[interviewer] = interview
    return true
  }

  false
}
