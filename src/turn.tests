import ./outcome { final_outcome }
import ./run { Outcome }
import ./schedule
import ./status { Status }
import ./toy { Op, Toy, counting, increment }

// Both copies are going in circles, so A passes several checkpoints in one turn while B is inside.
test "a copy is seen inside even in the middle of its last chance" {
  lap: List<Op> = [:when(:in_copy(0), :checkpoint("outside")), :checkpoint("inside")]
  exercise = Exercise { timeout: 1m, promises: [:alone(["inside"])] }
  run = toy.play(lap + lap, exercise, "A A A B B A")
  expect run.outcome == :broken(:not_alone(["inside"]))
  expect schedule.format(run.steps()) == "A A A B B A"
}

const with_long_waits = Exercise { ..counting, max_long_waits: 2, timeout: 1m }

fn each_way_to_wait() -> Op {
  each(Op.flock(:fixed(0)), Op.mkdir(:announced), Op.mkdir(:silent))
}

test "a long wait lets a copy rob a paused holder, even in a draft" {
  (lock, timeout) = each((Op.flock(:fixed(0)), 3s), (Op.mkdir(:announced), 1m))
  exercise = Exercise { ..with_long_waits, timeout }
  program = [Op.lose_patience, lock] + increment
  run = toy.play(program, exercise, "A B B wait-B", is_draft: each(true, false))
  expect run.outcome == :broken(:miscounted("counter", 2, 2))

  // B carries on, since all its laps were one turn.
  expect schedule.format(run.steps()).ends_with("B wait-B B A")
}

test "a copy that still waits may have another long wait, and then gets the lock" {
  program = [each_way_to_wait()] + increment + [Op.rmdir]
  run = toy.play(program, with_long_waits, "A B B wait-B wait-B wait-B")
  expect run.outcome == :kept and schedule.format(run.steps()).ends_with(" B wait-B wait-B A B B")
}

test "or still has its last chance" {
  program = [Op.mkdir(:silent)] + increment
  run = toy.play(program, Exercise { ..with_long_waits, max_kills: 1 }, "A B wait-B kill-A")
  expect run.outcome == :broken(:stuck) and schedule.format(run.steps()) == "A B wait-B kill-A B B"
}

test "a long wait lasts for the timeout, and no longer" {
  (length, status) =
    each((1m, Status.paused("awake")), (62s, Status.waiting(:silent, :last_chance)))
  program: List<Op> = [
    :when(:in_copy(0), :checkpoint("start")),
    :sleep(length),
    :checkpoint("awake"),
  ]
  expect toy.play(program, with_long_waits, "A B wait-B").turns[2].status == status
}

type WaitCount = Int where 0 <= it <= 3

// B and C have their long waits while A holds the lock. Then B needs a last chance for each sleep.
test "each of a copy's own long waits adds twice the timeout to each of its last chances" (
  own: WaitCount,
  others: WaitCount,
  is_first_too_long: Bool,
  is_second_too_long: Bool,
) {
  exercise = Exercise { ..counting, copies: 3, max_long_waits: 6, timeout: 10m }
  allowed = 10m + 20m * own
  first = allowed + if is_first_too_long { 1m } else { 0s }
  second = allowed + if is_second_too_long { 1m } else { 0s }
  program = [
    Op.mkdir(:silent),
    Op.when(:in_copy(1), :sleep(first)),
    Op.checkpoint("awake"),
    Op.when(:in_copy(1), :sleep(second)),
  ]
    + increment
    + [Op.rmdir]

  // C is done before B gets the lock.
  waits = "wait-B ".repeat(own) + "wait-C ".repeat(others)
  run = toy.play(program, exercise, "A B C {waits} A A C C C")
  expect run.turns.count(turn => turn.step.action is :long_wait) == own + others
  expect run.outcome
    == if is_first_too_long or is_second_too_long { Outcome.broken(:stuck) } else { :kept }
}

const three_point_loop: List<Op> = [
  :checkpoint("one"),
  :checkpoint("two"),
  :checkpoint("three"),
  :when(:folder_taken, :go_back(3)),
  :mkdir(:announced),
  :checkpoint("locked"),
  :rmdir,
]

// The toy takes a second from one checkpoint to the next.
test "a long wait ends where its lap began, wherever the time runs out" {
  exercise = Exercise { ..with_long_waits, patience: 5s, timeout: 1s * each(3..10) }
  run = toy.play(three_point_loop, exercise, "A A A A B B B B wait-B")
  expect run.turns[8].step.action is :long_wait
  expect run.turns[8].status == :waiting(:circling("one"), :last_chance)
}

test "unless that lap takes longer than the patience" {
  exercise = Exercise { ..with_long_waits, patience: 2s, timeout: 4s }
  run = toy.play(three_point_loop, exercise, "A A A A B B B B wait-B")
  expect run.turns[8].status == :waiting(:circling("three"), :last_chance)
}

test "a copy is seen inside in the middle of its long wait" {
  exercise = Exercise { ..with_long_waits, promises: [:alone(["two", "inside"])] }
  program = three_point_loop[..6] + [Op.checkpoint("inside")]
  run = toy.play(program, exercise, "A A A A B B B B A wait-B")
  expect run.outcome == :broken(:not_alone(["two", "inside"]))
  expect schedule.format(run.steps()) == "A A A A B B B B A wait-B"
}

// Every pick is a step that's possible, so long waits come up often.
test "long waits move no other copy, leave none running, and never fail a patient one" (
  picks: [u8; 20],
) {
  var machine = Toy([each_way_to_wait(), Op.sleep(each(0s, 10s))] + increment + [Op.rmdir])
  exercise = Exercise { ..with_long_waits, copies: 3 }
  var state = Board(exercise, [0, 1, 2], machine.look()), turns = 0, long_waits = 0
  while not state.choices().is_empty() {
    step = state.choices()[Int(picks.get(turns) else 0) % state.choices().size]
    before = copy state.statuses
    take_turn(edit machine, edit state, step, exercise, exercise.timeout)
    turns += 1
    if step.action is :long_wait {
      long_waits += 1
      expect machine.has_stopped_all()
      for other in 0..3 {
        expect other == step.who or state.statuses[other].checkpoint() == before[other].checkpoint()
      }
    }
  }

  expect long_waits <= 2 and final_outcome(machine, exercise.promises, state) == :kept
}
