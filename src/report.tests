import ./toy { ToyTrials, counting, increment }
import ./trials { Trials }

test "a pass states its count" (tried: exercise.Positive) {
  text = write(Finding { verdict: :passed(:all), tried }, counting)
  expect text.replace(",", "").starts_with("PASSED: tried {tried} schedule")
}

test "a failure has its story, and a way to run it again"
    with Trials = ToyTrials { program: increment } {
  lines = write(search.explore(counting), counting).lines().map(line => copy line)
  expect lines[0] == `FAILED: counter should hold 2, but is "1".`
  expect lines[2].starts_with("turn | copy A")
  expect lines.last() == `To run it yourself, add: --replay "A B B A"`
}
