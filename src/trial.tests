import ./schedule
import ./status { Status }
import ./toy {
  DrawnStep, LockId, NoteStyle, Op, Retrying, Toy, counting, for_drawn_steps, increment, spelled,
  with_a_kill,
}

const crossing: List<Op> = [
  :flock(:crossed(0)),
  :checkpoint("has one"),
  :flock(:crossed(1)),
  :read,
  :write,
]

expect toy.play(increment, counting, "").outcome == :kept
expect toy.play(increment, counting, "A B").outcome == :broken(:miscounted("counter", 2, 2))
expect toy.play(crossing, counting, "A A").outcome == :kept
expect toy.play(crossing, counting, "A B").outcome == :broken(:deadlocked)
expect toy.play(increment, Exercise { ..counting, max_turns: 4 }, "").outcome == :kept
expect toy.play(increment, Exercise { ..counting, max_turns: 3 }, "").outcome == :out_of_turns

test "steps that aren't possible are passed over" {
  expect schedule.format(toy.play(increment, counting, "kill-A B B B kill-B").steps()) == "B B A A"
}

test "a kill leaves a lock folder stale" {
  program = [Op.mkdir(each(Retrying.announced, Retrying.silent))] + increment + [Op.rmdir]
  expect toy.play(program, with_a_kill, "A B B A").outcome == :kept
  expect toy.play(program, with_a_kill, "A kill-A").outcome == :broken(:stuck)
}

test "promises about the end are checked" {
  leftover = Exercise { copies: 1, promises: [:gone("lock")] }
  expect toy.play([:mkdir(:silent)], leftover, "").outcome == :broken(:left_behind("lock"))
  checked = Exercise { promises: [:check("true"), :check("false")] }
  expect toy.play([], checked, "").outcome == :broken(:check_failed("false", "no"))
}

// Both copies are going in circles, so A passes several checkpoints in one turn while B is inside.
test "a copy is seen inside even in the middle of its last chance" {
  lap: List<Op> = [:when(:in_copy(0), :checkpoint("outside")), :checkpoint("inside")]
  exercise = Exercise { timeout: 1m, promises: [:alone(["inside"])] }
  run = toy.play(lap + lap, exercise, "A A A B B A")
  expect run.outcome == :broken(:not_alone(["inside"]))
  expect schedule.format(run.steps()) == "A A A B B A"
}

const with_long_waits = Exercise { ..counting, max_long_waits: 2, timeout: 1m }

fn each_way_to_wait() -> Op {
  each(Op.flock(:fixed(0)), Op.mkdir(:announced), Op.mkdir(:silent))
}

test "a long wait lets a copy rob a paused holder, even in a draft" {
  (lock, timeout) = each((Op.flock(:fixed(0)), 3s), (Op.mkdir(:announced), 1m))
  exercise = Exercise { ..with_long_waits, timeout }
  program = [Op.lose_patience, lock] + increment
  run = toy.play(program, exercise, "A B B wait-B", is_draft: each(true, false))
  expect run.outcome == :broken(:miscounted("counter", 2, 2))

  // B carries on, since all its laps were one turn.
  expect schedule.format(run.steps()).ends_with("B wait-B B A")
}

test "a copy that still waits may have another long wait, and then gets the lock" {
  program = [each_way_to_wait()] + increment + [Op.rmdir]
  run = toy.play(program, with_long_waits, "A B B wait-B wait-B wait-B")
  expect run.outcome == :kept and schedule.format(run.steps()).ends_with(" B wait-B wait-B A B B")
}

test "or still has its last chance" {
  program = [Op.mkdir(:silent)] + increment
  run = toy.play(program, Exercise { ..with_long_waits, max_kills: 1 }, "A B wait-B kill-A")
  expect run.outcome == :broken(:stuck) and schedule.format(run.steps()) == "A B wait-B kill-A B B"
}

test "a long wait lasts for the timeout, and no longer" {
  (length, status) =
    each((1m, Status.paused("awake")), (62s, Status.waiting(:silent, :last_chance)))
  program: List<Op> = [
    :when(:in_copy(0), :checkpoint("start")),
    :sleep(length),
    :checkpoint("awake"),
  ]
  expect toy.play(program, with_long_waits, "A B wait-B").turns[2].status == status
}

type WaitCount = Int where 0 <= it <= 3

// B and C have their long waits while A holds the lock. Then B needs a last chance for each sleep.
test "each of a copy's own long waits adds twice the timeout to each of its last chances" (
  own: WaitCount,
  others: WaitCount,
  is_first_too_long: Bool,
  is_second_too_long: Bool,
) {
  exercise = Exercise { ..counting, copies: 3, max_long_waits: 6, timeout: 10m }
  allowed = 10m + 20m * own
  first = allowed + if is_first_too_long { 1m } else { 0s }
  second = allowed + if is_second_too_long { 1m } else { 0s }
  program = [
    Op.mkdir(:silent),
    Op.when(:in_copy(1), :sleep(first)),
    Op.checkpoint("awake"),
    Op.when(:in_copy(1), :sleep(second)),
  ]
    + increment
    + [Op.rmdir]

  // C is done before B gets the lock.
  waits = "wait-B ".repeat(own) + "wait-C ".repeat(others)
  run = toy.play(program, exercise, "A B C {waits} A A C C C")
  expect run.turns.count(turn => turn.step.action is :long_wait) == own + others
  expect run.outcome
    == if is_first_too_long or is_second_too_long { Outcome.broken(:stuck) } else { :kept }
}

const three_point_loop: List<Op> = [
  :checkpoint("one"),
  :checkpoint("two"),
  :checkpoint("three"),
  :when(:folder_taken, :go_back(3)),
  :mkdir(:announced),
  :checkpoint("locked"),
  :rmdir,
]

// The toy takes a second from one checkpoint to the next.
test "a long wait ends where its lap began, wherever the time runs out" {
  exercise = Exercise { ..with_long_waits, patience: 5s, timeout: 1s * each(3..10) }
  run = toy.play(three_point_loop, exercise, "A A A A B B B B wait-B")
  expect run.turns[8].step.action is :long_wait
  expect run.turns[8].status == :waiting(:circling("one"), :last_chance)
}

test "unless that lap takes longer than the patience" {
  exercise = Exercise { ..with_long_waits, patience: 2s, timeout: 4s }
  run = toy.play(three_point_loop, exercise, "A A A A B B B B wait-B")
  expect run.turns[8].status == :waiting(:circling("three"), :last_chance)
}

test "a copy is seen inside in the middle of its long wait" {
  exercise = Exercise { ..with_long_waits, promises: [:alone(["two", "inside"])] }
  program = three_point_loop[..6] + [Op.checkpoint("inside")]
  run = toy.play(program, exercise, "A A A A B B B B A wait-B")
  expect run.outcome == :broken(:not_alone(["two", "inside"]))
  expect schedule.format(run.steps()) == "A A A A B B B B A wait-B"
}

test "no schedule fails a program that takes its locks in order" (steps: List<DrawnStep>) {
  program = [Op.flock(:fixed(0)), Op.checkpoint("one"), Op.flock(:fixed(1))]
    + increment
    + [Op.unlock_all, Op.checkpoint("free")]
  exercise = Exercise { ..for_drawn_steps, max_kills: 2 }
  expect toy.play(program, exercise, spelled(steps)).outcome == :kept
}

test "no schedule fails a lock folder if nobody is killed" (
  steps: List<DrawnStep>,
  announces_retries: Bool,
) {
  program = [Op.mkdir(if announces_retries { :announced } else { :silent })]
    + increment
    + [Op.rmdir, Op.checkpoint("free")]
  expect toy.play(program, for_drawn_steps, spelled(steps)).outcome == :kept
}

// The toy also checks at each turn that no other copy was left running.
test "nor if its holder is slow" (steps: List<DrawnStep>) {
  program = [Op.mkdir(:silent), Op.sleep(10s)] + increment + [Op.rmdir, Op.checkpoint("free")]
  exercise = Exercise { ..for_drawn_steps, timeout: 1m }
  expect toy.play(program, exercise, spelled(steps)).outcome == :kept
}

type CheckpointCount = Int where 1 <= it <= 3
type PauseMs = Int where 1 <= it <= 500

// Takes `lock`, and passes some checkpoints with it. Then it lets go, sleeps and starts again,
// unless `way_out` skips those three.
fn retry(lock: Op, checkpoints: Int, way_out: Op, pause: Duration) -> List<Op> {
  [lock]
    + List.filled_by(checkpoints, at => Op.checkpoint("try {at}"))
    + [way_out, Op.unlock_all, Op.back_off(pause), Op.go_back(checkpoints + 4)]
}

fn guarded_increment(checkpoints: Int, pause: Duration) -> List<Op> {
  retry(:flock(:fixed(0)), checkpoints, :when(:folder_free, :skip(3)), pause)
    + [Op.mkdir(:silent), Op.unlock_all]
    + increment
    + [Op.flock(:fixed(0)), Op.rmdir]
}

test "no schedule fails a program that lets go of one lock while it waits for another" (
  steps: List<DrawnStep>,
  checkpoints: CheckpointCount,
  pause: PauseMs,
) {
  way_out = Op.when(:lock_free(:crossed(1)), :skip(3))
  crossed = retry(:flock(:crossed(0)), checkpoints, way_out, 1ms * pause)
    + [Op.flock(:crossed(1))]
    + increment
  exercise = Exercise { ..for_drawn_steps, max_kills: 1 }
  expect toy.play(crossed, exercise, spelled(steps)).outcome == :kept

  guarded = guarded_increment(checkpoints, 1ms * pause)
  expect toy.play(guarded, for_drawn_steps, spelled(steps)).outcome == :kept
}

test "but if the other is stale, they're stuck, however often the first changes hands" (
  steps: List<DrawnStep>,
  checkpoints: CheckpointCount,
  pause: PauseMs,
) {
  // Whoever gets the lock folder never removes it.
  program = guarded_increment(checkpoints, 1ms * pause)
  run = toy.play(program[..program.size - 2], for_drawn_steps, spelled(steps))
  expect run.outcome == :broken(:stuck)
}

type WaiterCount = Int where 1 <= it <= 6
type SleepTenths = Int where 1 <= it <= 200

// Each lap sleeps after each of its checkpoints. A has the lock before its first.
test "copies that only sleep and come back to their retries are stuck after one last chance each" (
  waiters: WaiterCount,
  checkpoints: CheckpointCount,
  sleeps: [SleepTenths; 3],
  is_draft: Bool,
) {
  lap = List
    .filled_by(
      checkpoints,
      at => [Op.checkpoint("try {at}"), Op.back_off(100ms * sleeps[at])].list(),
    )
    .join([])
  program = [Op.when(:folder_free, :skip(lap.size + 1))]
    + lap
    + [Op.when(:folder_taken, :go_back(lap.size)), Op.mkdir(:silent)]
    + increment

  exercise = Exercise { ..with_a_kill, copies: waiters + 1, max_turns: 200 }
  run = toy.play(program, exercise, "A kill-A", is_draft)
  expect run.outcome == :broken(:stuck)

  // A copy goes on only by reaching a checkpoint for the first time.
  firsts = run.turns.filter(turn => turn.status is :paused(_))
  expect Set.of(firsts.map(turn => (turn.step.who, turn.status))).size == firsts.size
  last_first = run.turns.find_last_where(turn => turn.status is :paused(_)) else panic("A pauses")
  last_chances = run.turns[last_first..].filter(turn => turn.status is :waiting(_, :spent))
  expect last_chances.map(turn => turn.step.who).sorted() == List.filled_by(waiters, at => at + 1)
}

// Every copy wakes after its own last chance. Left at its checkpoint, it would never end.
test "but one that's back at its checkpoint is let go before the verdict" (
  copies: WaiterCount,
  is_back: Bool,
) {
  awake = if is_back { "lap" } else { "awake" }
  exercise = Exercise { copies, timeout: 100ms }
  run = toy.play([:checkpoint("lap"), :sleep(1500ms), :checkpoint(awake)], exercise, "")
  expect run.outcome == :kept
}

type Seconds = Int where 0 <= it <= 8

test "a copy that gives up at a checkpoint is shown to, and is neither killed nor still inside" (
  steps: List<DrawnStep>,
  seconds: Seconds,
) {
  var machine =
    Toy([Op.set_alarm(1s * seconds), Op.checkpoint("start"), Op.flock(:fixed(0))] + increment)
  exercise = Exercise {
    copies: 3,
    max_kills: 1,
    max_long_waits: 1,
    give_up_code: toy.give_up_code,
    promises: counting.promises + [:alone(["read"])],
  }

  run = machine.play(exercise, spelled(steps))
  expect run.outcome == :kept
  expect run.turns.count(turn => turn.status is :gave_up) == machine.alarms_rung
  expect run.turns.count(turn => turn.step.action is :kill) <= 1
}

type Hindrance = first_lock | second_lock | folder | slowness

test "copies that hang are called stuck or deadlocked, however the others wait" (
  hindrances: [Hindrance; 3],
  steps: List<DrawnStep>,
) {
  waits: List<Op> = hindrances.map(hindrance => match hindrance {
    :first_lock => Op.flock(:crossed(0))
    :second_lock => :flock(:crossed(1))
    :folder => :mkdir(:silent)
    :slowness => :sleep(2s)
  })

  program = [Op.checkpoint("start")] + waits + [Op.log_forever]
  exercise = Exercise { ..for_drawn_steps, max_kills: 1 }
  expect toy.play(program, exercise, spelled(steps)).outcome is :broken(:stuck | :deadlocked)
}

test "copies that get nowhere have one last chance each, however they wait" (
  first: LockId?,
  later: List<LockId?>,
) {
  program: List<Op> = [:flock(:crossed(0)), :checkpoint("has one"), :waver([first] + later)]
  run = toy.play(program, Exercise { ..counting, max_turns: 10 }, "A B B A")
  expect run.outcome is :broken(:stuck | :deadlocked) and run.turns.size == 6
}

test "and whatever notes they write" (first: LockId?, later: List<LockId?>, style: NoteStyle) {
  start: List<Op> = [:flock(:crossed(0)), :checkpoint("has one")]
  wait = Op.waver([first] + later)
  exercise = Exercise { ..counting, max_turns: 10 }
  run = toy.play(start + [Op.keep_notes(style), wait], exercise, "A B B A")
  expect run.outcome is :broken(:stuck | :deadlocked)
  expect run.turns.count(turn => turn.status is :waiting(_, :spent)) == 2

  // A silent B is tried again for the note that A writes on leaving its checkpoint.
  if run.turns[2].status is :waiting(:silent, _) {
    expect run.turns.size == 7
  } else {
    expect run.turns.size == 6
    expect run.outcome == toy.play(start + [wait], exercise, "A B B A").outcome
  }
}

// Every pick is a step that's possible, so long waits come up often.
test "long waits move no other copy, leave none running, and never fail a patient one" (
  picks: [u8; 20],
) {
  var machine = Toy([each_way_to_wait(), Op.sleep(each(0s, 10s))] + increment + [Op.rmdir])
  exercise = Exercise { ..with_long_waits, copies: 3 }
  var state = Board(exercise, [0, 1, 2], machine.look()), turns = 0, long_waits = 0
  while not state.choices().is_empty() {
    step = state.choices()[Int(picks.get(turns) else 0) % state.choices().size]
    before = copy state.statuses
    take_turn(edit machine, edit state, step, exercise, exercise.timeout)
    turns += 1
    if step.action is :long_wait {
      long_waits += 1
      expect machine.has_stopped_all()
      for other in 0..3 {
        expect other == step.who or state.statuses[other].checkpoint() == before[other].checkpoint()
      }
    }
  }

  expect long_waits <= 2 and final_outcome(machine, exercise.promises, state) == :kept
}
