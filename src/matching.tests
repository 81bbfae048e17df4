fn safe_options(options: [List<Size>]) -> List<List<Size>> { spare_among(options, options) }

test "the only person for one interview is kept from the others" {
  expect safe_options([[0, 1], [0]]) == [[1], [0]]
  expect safe_options([[0, 1, 2], [0, 1], [0, 1]]) == [[2], [0, 1], [0, 1]]
}

test "when not every interview can be covered, any of them may be" {
  expect safe_options([[0], [0], []]) == [[0], [0], []]
}

// In each assignment, 3 stands for nobody.
test "it agrees with trying every assignment of three people" (allowed: [[Bool; 3]; 3]) {
  people: List<Size> = [0, 1, 2]
  options = allowed.map(row => people.filter(person => row[person]))
  assignments = List.filled_by(64, n => [n % 4, n / 4 % 4, n / 16]).filter(chosen => {
    people.all(
      i => chosen[i] == 3
        or (allowed[i][chosen[i]] and chosen.count(each => each == chosen[i]) == 1)
    )
  })

  fewest_left = assignments.map(chosen => chosen.count(each => each == 3)).min()
  best = assignments.filter(chosen => chosen.count(each => each == 3) == fewest_left)
  expect safe_options(options)
    == people.map(i => people.filter(person => best.any(chosen => chosen[i] == person)))
  expect may_go_uncovered(options) == people.filter(i => best.any(chosen => chosen[i] == 3))
  expect spare_among(people.map(_ => people), options) == people.map(i => people.filter(person => {
    best.any(chosen => chosen[i] == person or not chosen.has(person))
  }))
}
