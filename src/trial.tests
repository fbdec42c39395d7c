import ./schedule
import ./toy {
  DrawnStep, Op, Retrying, Toy, counting, for_drawn_steps, increment, spelled, with_a_kill,
}

const crossing: List<Op> = [
  :flock(:crossed(0)),
  :checkpoint("has one"),
  :flock(:crossed(1)),
  :read,
  :write,
]

expect toy.play(increment, counting, "").outcome == :kept
expect toy.play(increment, counting, "A B").outcome == :broken(:miscounted("counter", 2, 2))
expect toy.play(crossing, counting, "A A").outcome == :kept
expect toy.play(crossing, counting, "A B").outcome == :broken(:deadlocked)
expect toy.play(increment, Exercise { ..counting, max_turns: 4 }, "").outcome == :kept
expect toy.play(increment, Exercise { ..counting, max_turns: 3 }, "").outcome == :out_of_turns

test "steps that aren't possible are passed over" {
  expect schedule.format(toy.play(increment, counting, "kill-A B B B kill-B").steps()) == "B B A A"
}

test "a kill leaves a lock folder stale" {
  program = [Op.mkdir(each(Retrying.announced, Retrying.silent))] + increment + [Op.rmdir]
  expect toy.play(program, with_a_kill, "A B B A").outcome == :kept
  expect toy.play(program, with_a_kill, "A kill-A").outcome == :broken(:stuck)
}

test "promises about the end are checked" {
  leftover = Exercise { copies: 1, promises: [:gone("lock")] }
  expect toy.play([:mkdir(:silent)], leftover, "").outcome == :broken(:left_behind("lock"))
  checked = Exercise { promises: [:check("true"), :check("false")] }
  expect toy.play([], checked, "").outcome == :broken(:check_failed("false", "no"))
}

test "no schedule fails a program that takes its locks in order" (steps: List<DrawnStep>) {
  program = [Op.flock(:fixed(0)), Op.checkpoint("one"), Op.flock(:fixed(1))]
    + increment
    + [Op.unlock_all, Op.checkpoint("free")]
  exercise = Exercise { ..for_drawn_steps, max_kills: 2 }
  expect toy.play(program, exercise, spelled(steps)).outcome == :kept
}

test "no schedule fails a lock folder if nobody is killed" (
  steps: List<DrawnStep>,
  announces_retries: Bool,
) {
  program = [Op.mkdir(if announces_retries { :announced } else { :silent })]
    + increment
    + [Op.rmdir, Op.checkpoint("free")]
  expect toy.play(program, for_drawn_steps, spelled(steps)).outcome == :kept
}

// The toy also checks at each turn that no other copy was left running.
test "nor if its holder is slow" (steps: List<DrawnStep>) {
  program = [Op.mkdir(:silent), Op.sleep(10s)] + increment + [Op.rmdir, Op.checkpoint("free")]
  exercise = Exercise { ..for_drawn_steps, timeout: 1m }
  expect toy.play(program, exercise, spelled(steps)).outcome == :kept
}

type Seconds = Int where 0 <= it <= 8

test "a copy that gives up at a checkpoint is shown to, and is neither killed nor still inside" (
  steps: List<DrawnStep>,
  seconds: Seconds,
) {
  var machine =
    Toy([Op.set_alarm(1s * seconds), Op.checkpoint("start"), Op.flock(:fixed(0))] + increment)
  exercise = Exercise {
    copies: 3,
    max_kills: 1,
    max_long_waits: 1,
    give_up_code: toy.give_up_code,
    promises: counting.promises + [:alone(["read"])],
  }

  run = machine.play(exercise, spelled(steps))
  expect run.outcome == :kept
  expect run.turns.count(turn => turn.status is :gave_up) == machine.alarms_rung
  expect run.turns.count(turn => turn.step.action is :kill) <= 1
}
