import ./toy { ToyTrials, counting, increment }
import ./trials { Trials }

test "a pass states its count" (tried: exercise.Positive) {
  text = write(Finding { verdict: :passed(:all), tried }, counting)
  expect text.replace(",", "").starts_with("PASSED: tried {tried} schedule")
}

test "a failure has its story, and a way to run it again"
    with Trials = ToyTrials { program: increment } {
  lines = write(search.explore(counting), counting).lines().map(line => copy line)
  expect lines[0] == `FAILED: counter should hold 2, but is "1".`
  expect lines[2].starts_with("turn | copy A")
  expect lines.last() == `To run it yourself, add: --replay "A B B A"`
}

test "the story of an endless run has no column for a copy that never starts" {
  exercise = Exercise { ..counting, copies: 3, max_turns: 3 }
  var machine = ToyTrials { program: increment, exercise }
  text = write(with Trials = edit machine { search.explore(exercise) }, exercise)
  expect text.lines()[4] == "turn | copy A         | copy B         | files"
  expect text.ends_with("--replay \"A A B\"\n")
}

test "but has one for a copy that moves without being named" {
  exercise = Exercise { max_turns: 3, promises: [:check("true")] }
  var machine = ToyTrials { program: increment, exercise }
  text = write(with Trials = edit machine { search.explore(exercise) }, exercise)
  expect text.contains(`3    |                | reaches "read" |`)
  expect text.ends_with("--replay \"A\"\n")
}
