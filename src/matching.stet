// A candidate needs a different interviewer for each interview. So giving one interview to Ann can
// leave another with nobody, however much time there is. This finds the choices that can't.

// `options` lists the possible interviewers for each interview. Returns those of the `asked` for
// each whom the others can do without, and still leave as many interviews coverable as there were.
pub fn spare_among(asked: [List<Size>], options: [List<Size>]) -> List<List<Size>> {
  used = largest_matching(options)
  List.filled_by(options.size, interview => asked[interview].filter(interviewer => {
    if not used.has(interviewer) { return true }
    var reduced = options.map(list => list.filter(each => each != interviewer))
    reduced[interview] = options[interview]
    coverable(reduced) == used.size
  }))
}

// The interviews that some largest matching leaves with nobody.
pub fn may_go_uncovered(options: [List<Size>]) -> List<Size> {
  most = coverable(options)
  if most == options.size { return [] }
  List
    .filled_by(options.size, interview => Size(interview))
    .filter(interview => coverable(options[..interview] + options[interview + 1..]) == most)
}

pub fn coverable(options: [List<Size>]) -> Int { largest_matching(options).size }

// Each interviewer's interview, found by augmenting paths.
fn largest_matching(options: [List<Size>]) -> Map<Size, Size> {
  var interview_of = Map<Size, Size>()
  for interview in 0..options.size {
    var tried = Set<Size>()
    _ = assign(options, interview, edit interview_of, edit tried)
  }

  interview_of
}

// Finds someone for an interview, moving other interviews to other people if it has to.
fn assign(
  options: [List<Size>],
  interview: Size,
  edit interview_of: Map<Size, Size>,
  edit tried: Set<Size>,
) -> Bool {
  for interviewer in options[interview] {
    if not tried.add(interviewer) { continue }
    displaced = interview_of.get(interviewer)

    // allow(may-not-terminate): each level adds an interviewer to `tried`.
    if displaced is some(other) and not assign(options, other, edit interview_of, edit tried) {
      continue
    }

    interview_of[interviewer] = interview
    return true
  }

  false
}
