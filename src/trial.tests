import ./toy { Op, Toy, counting, increment }

const with_kills = Exercise { ..counting, max_kills: 1 }

const crossing: List<Op> = [
  :flock_crossed(0),
  :checkpoint("has one"),
  :flock_crossed(1),
  :read,
  :write,
]

expect toy.play(increment, counting, "").outcome == :kept
expect toy.play(increment, counting, "A B").outcome == :broken(:miscounted("counter", 2, 2))
expect toy.play(crossing, counting, "A A").outcome == :kept
expect toy.play(crossing, counting, "A B").outcome == :broken(:deadlocked)
expect toy.play(increment, Exercise { ..counting, max_turns: 4 }, "").outcome == :kept
expect toy.play(increment, Exercise { ..counting, max_turns: 3 }, "").outcome == :out_of_turns

test "steps that aren't possible are passed over" {
  expect schedule.format(toy.play(increment, counting, "kill-A B B B kill-B").steps()) == "B B A A"
}

test "a kill leaves a lock folder stale" {
  program = [Op.mkdir(each(true, false))] + increment + [Op.rmdir]
  expect toy.play(program, with_kills, "A B B A").outcome == :kept
  expect toy.play(program, with_kills, "A kill-A").outcome == :broken(:stuck)
}

test "promises about the end are checked" {
  leftover = Exercise { copies: 1, promises: [:gone("lock")] }
  expect toy.play([:mkdir(false)], leftover, "").outcome == :broken(:left_behind("lock"))
  checked = Exercise { promises: [:check("true"), :check("false")] }
  expect toy.play([], checked, "").outcome == :broken(:check_failed("false", "no"))
}

// Both copies are going in circles, so A passes several checkpoints in one turn while B is inside.
test "a copy is seen inside even in the middle of its last chance" {
  lap: List<Op> = [:checkpoint_of(0, "outside"), :checkpoint("inside")]
  exercise = Exercise { timeout: 1m, promises: [:alone(["inside"])] }
  run = toy.play(lap + lap, exercise, "A A A B B A")
  expect run.outcome == :broken(:not_alone(["inside"]))
  expect schedule.format(run.steps()) == "A A A B B A"
}

type OneOfThree = Int where 0 <= it < 3

fn outcome_of(
  program: [Op],
  max_kills: Size,
  steps: [(OneOfThree, schedule.Action)],
  timeout: Duration = counting.timeout,
) -> Outcome {
  var machine = Toy(program)
  plan = Plan { cast: [0, 1, 2], steps: steps.map(((who, action)) => Step { who, action }) }
  play(edit machine, Exercise { ..counting, copies: 3, max_kills, timeout }, plan).outcome
}

test "no schedule fails a program that takes its locks in order" (
  steps: List<(OneOfThree, schedule.Action)>,
) {
  program = [Op.flock(0), Op.checkpoint("one"), Op.flock(1)]
    + increment
    + [Op.unlock_all, Op.checkpoint("free")]
  expect outcome_of(program, 2, steps) == :kept
}

test "no schedule fails a lock folder if nobody is killed" (
  steps: List<(OneOfThree, schedule.Action)>,
  announces_retries: Bool,
) {
  program = [Op.mkdir(announces_retries)] + increment + [Op.rmdir, Op.checkpoint("free")]
  expect outcome_of(program, 0, steps) == :kept
}

// The toy also checks at each turn that no other copy was left running.
test "nor if its holder is slow" (steps: List<(OneOfThree, schedule.Action)>) {
  program = [Op.mkdir(false), Op.sleep(10s)] + increment + [Op.rmdir, Op.checkpoint("free")]
  expect outcome_of(program, 0, steps, timeout: 1m) == :kept
}

type Hindrance = first_lock | second_lock | folder | slowness

test "copies that hang are called stuck or deadlocked, however the others wait" (
  hindrances: [Hindrance; 3],
  steps: List<(OneOfThree, schedule.Action)>,
) {
  program: List<Op> = hindrances.map(hindrance => match hindrance {
    :first_lock => Op.flock_crossed(0)
    :second_lock => :flock_crossed(1)
    :folder => :mkdir(false)
    :slowness => :sleep(2s)
  })

  expect outcome_of([Op.checkpoint("start")] + program + [Op.log_forever], 1, steps)
    is :broken(:stuck | :deadlocked)
}
