import ./toy { ToyTrials, counting, explored, increment }
import ./trials { Trials }

fn report_of(machine: ToyTrials, runs_in_time: Int? = none) -> Text {
  write(explored(machine, runs_in_time), machine.exercise)
}

test "a pass states its count" (tried: exercise.Positive) {
  text = write(Finding { verdict: :passed(:all), tried }, counting)
  expect text.replace(",", "").starts_with("PASSED: tried {tried} schedule")
}

test "a search's pass counts the schedules with long waits, if any are allowed" {
  (allowed, budget, line) = each(
    (0, 200, "The examiner has no others to try."),
    (1, 3, "Long waits were tried in 0 of them."),
    (1, 200, "Long waits were tried in 2 of them."),
    (2, 200, "Long waits were tried in 4 of them."),
  )
  exercise = Exercise { ..counting, max_long_waits: allowed, max_schedules: budget }
  text = report_of(ToyTrials { program: [toy.Op.flock(:fixed(0))] + increment, exercise })
  expect text.lines()[1] == line
}

test "a replay's doesn't" {
  exercise = Exercise { ..counting, max_long_waits: 1 }
  var machine = ToyTrials { program: [toy.Op.flock(:fixed(0))] + increment, exercise }
  found = with Trials = edit machine { search.replay(exercise, schedule.parse("A B wait-B", 2)) }
  text = write(found, exercise)
  expect text.lines()[1] == "Its steps were: A B wait-B A B B"
}

test "a failure has its story, and a way to run it again"
    with Trials = ToyTrials { program: increment } {
  lines = write(search.explore(counting), counting).lines().map(line => copy line)
  expect lines[0] == `FAILED: counter should hold 2, but is "1".`
  expect lines[2].starts_with("turn | copy A")
  expect lines.last() == `To run it yourself, add: --replay "A B B A"`
}

test "the story of an endless run has no column for a copy that never starts" {
  exercise = Exercise { ..counting, copies: 3, max_turns: 3 }
  text = report_of(ToyTrials { program: increment, exercise })
  expect text.lines()[4] == "turn | copy A         | copy B         | files"
  expect text.ends_with("--replay \"A A B\"\n")
}

test "but has one for a copy that moves without being named" {
  exercise = Exercise { max_turns: 3, promises: [:check("true")] }
  text = report_of(ToyTrials { program: increment, exercise })
  expect text.contains(`3    |                | reaches "read" |`)
  expect text.ends_with("--replay \"A\"\n")
}

test "a report that's cut short ends by saying so" {
  (runs, beginning) = each(
    (0, "UNSURE: tried 0 schedules.\n"),
    (2, "PASSED: tried 2 schedules, and every promise was kept.\n"),
    (3, "UNSURE: tried 3 schedules.\n"),
    (4, report_of(ToyTrials { program: increment })),
  )
  expect report_of(ToyTrials { program: increment }, runs)
    == "{beginning}The time limit was reached.\n"
}

test "even after a warning or a doubt" {
  (machine, runs) = each(
    (
      ToyTrials {
        program: [:checkpoint("a"), :read, :write],
        odd_runs: [5],
        odd_program: [:read, :write],
      },
      5,
    ),
    (ToyTrials { program: [:read, :write] }, 1),
    (
      ToyTrials {
        program: [:mkdir(:noted), :checkpoint("a"), :rmdir],
        exercise: Exercise { max_turns: 20, max_kills: 1, promises: [:check("true")] },
      },
      6,
    ),
  )
  budgeted = ToyTrials { ..machine, exercise: Exercise { ..machine.exercise, max_schedules: runs } }
  expect report_of(machine, runs) == "{report_of(budgeted)}The time limit was reached.\n"
}
