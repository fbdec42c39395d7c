import ./toy { Op, ToyTrials, increment, three_copies }

const three_and_a_kill = Exercise { ..three_copies, max_kills: 1 }

const padded: List<Op> = [
  :checkpoint("start"),
  :read,
  :checkpoint("read"),
  :write,
  :checkpoint("done"),
]

fn shortened(machine: ToyTrials, steps: Str) -> Text {
  var provider = copy machine
  with Trials = edit provider {
    found =
      trials.reproduce(toy.play(machine.program, machine.exercise, steps)) else panic("it fails")
    schedule.format(shorten(found, machine.exercise).run.steps())
  }
}

test "a needless copy and needless switches go" {
  expect shortened(
    ToyTrials { program: padded, exercise: three_and_a_kill },
    "A B C A B C A B C A B C",
  ) == "A A B B B B A A"
}

test "a kill comes as early as it can" {
  program = [Op.mkdir(:silent)] + padded + [Op.rmdir]
  expect shortened(ToyTrials { program, exercise: three_and_a_kill }, "A B A C A kill-A")
    == "A kill-A B B"
}

test "a slow copy that the others wait for stays, and a needless one still goes" {
  exercise = Exercise { ..three_and_a_kill, timeout: 1m }
  program: List<Op> = [
    :when(:in_copy(0), :checkpoint("start")),
    :when(:in_copy(0), :sleep(1s * each(0, 20, 50))),
    :follow(0),
  ]
  expect shortened(ToyTrials { program: program + [Op.read, Op.write], exercise }, "A B C kill-A")
    == "A kill-A B B B"
}

// Copy A would crash without B too, but with code 1.
test "a crash isn't traded for a simpler one with another code" {
  program: List<Op> = [
    :when(:counter_is(1), :exit(2)),
    :read,
    :write,
    :checkpoint("written"),
    :when(:counter_is(1), :exit(1)),
  ]
  expect shortened(ToyTrials { program }, "A B") == "A B"
}

test "every copy stays if the exercise has a check of its own" {
  checked = Exercise { ..three_and_a_kill, promises: three_and_a_kill.promises + [:check("true")] }
  expect shortened(ToyTrials { program: increment, exercise: checked }, "A B C").contains("C")
}

test "a shorter failure that doesn't repeat gives way to the longer one" {
  machine = ToyTrials {
    program: increment,
    exercise: three_and_a_kill,
    odd_runs: List.filled_by(200, run => run + 3),
    odd_program: [:read, :write],
  }

  expect shortened(machine, "A B C A B C") == "A B C A B C"
}
