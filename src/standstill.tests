import ./exercise { Exercise }
import ./toy {
  DrawnStep, LockId, NoteStyle, Op, counting, for_drawn_steps, increment, spelled, with_a_kill,
}

type CheckpointCount = Int where 1 <= it <= 3
type PauseMs = Int where 1 <= it <= 500

// Takes `lock`, and passes some checkpoints with it. Then it lets go, sleeps and starts again,
// unless `way_out` skips those three.
fn retry(lock: Op, checkpoints: Int, way_out: Op, pause: Duration) -> List<Op> {
  [lock]
    + List.filled_by(checkpoints, at => Op.checkpoint("try {at}"))
    + [way_out, Op.unlock_all, Op.back_off(pause), Op.go_back(checkpoints + 4)]
}

fn guarded_increment(checkpoints: Int, pause: Duration) -> List<Op> {
  retry(:flock(:fixed(0)), checkpoints, :when(:folder_free, :skip(3)), pause)
    + [Op.mkdir(:silent), Op.unlock_all]
    + increment
    + [Op.flock(:fixed(0)), Op.rmdir]
}

test "no schedule fails a program that lets go of one lock while it waits for another" (
  steps: List<DrawnStep>,
  checkpoints: CheckpointCount,
  pause: PauseMs,
) {
  way_out = Op.when(:lock_free(:crossed(1)), :skip(3))
  crossed = retry(:flock(:crossed(0)), checkpoints, way_out, 1ms * pause)
    + [Op.flock(:crossed(1))]
    + increment
  exercise = Exercise { ..for_drawn_steps, max_kills: 1 }
  expect toy.play(crossed, exercise, spelled(steps)).outcome == :kept

  guarded = guarded_increment(checkpoints, 1ms * pause)
  expect toy.play(guarded, for_drawn_steps, spelled(steps)).outcome == :kept
}

test "but if the other is stale, they're stuck, however often the first changes hands" (
  steps: List<DrawnStep>,
  checkpoints: CheckpointCount,
  pause: PauseMs,
) {
  // Whoever gets the lock folder never removes it.
  program = guarded_increment(checkpoints, 1ms * pause)
  run = toy.play(program[..program.size - 2], for_drawn_steps, spelled(steps))
  expect run.outcome == :broken(:stuck)
}

type WaiterCount = Int where 1 <= it <= 6
type SleepTenths = Int where 1 <= it <= 200

// Each lap sleeps after each of its checkpoints. A has the lock before its first.
test "copies that only sleep and come back to their retries are stuck after one last chance each" (
  waiters: WaiterCount,
  checkpoints: CheckpointCount,
  sleeps: [SleepTenths; 3],
  is_draft: Bool,
) {
  lap = List
    .filled_by(
      checkpoints,
      at => [Op.checkpoint("try {at}"), Op.back_off(100ms * sleeps[at])].list(),
    )
    .join([])
  program = [Op.when(:folder_free, :skip(lap.size + 1))]
    + lap
    + [Op.when(:folder_taken, :go_back(lap.size)), Op.mkdir(:silent)]
    + increment

  exercise = Exercise { ..with_a_kill, copies: waiters + 1, max_turns: 200 }
  run = toy.play(program, exercise, "A kill-A", is_draft)
  expect run.outcome == :broken(:stuck)

  // A copy goes on only by reaching a checkpoint for the first time.
  firsts = run.turns.filter(turn => turn.status is :paused(_))
  expect Set.of(firsts.map(turn => (turn.step.who, turn.status))).size == firsts.size
  last_first = run.turns.find_last_where(turn => turn.status is :paused(_)) else panic("A pauses")
  last_chances = run.turns[last_first..].filter(turn => turn.status is :waiting(_, :spent))
  expect last_chances.map(turn => turn.step.who).sorted() == List.filled_by(waiters, at => at + 1)
}

// Every copy wakes after its own last chance. Left at its checkpoint, it would never end.
test "but one that's back at its checkpoint is let go before the verdict" (
  copies: WaiterCount,
  is_back: Bool,
) {
  awake = if is_back { "lap" } else { "awake" }
  exercise = Exercise { copies, timeout: 100ms }
  run = toy.play([:checkpoint("lap"), :sleep(1500ms), :checkpoint(awake)], exercise, "")
  expect run.outcome == :kept
}

type Hindrance = first_lock | second_lock | folder | slowness

test "copies that hang are called stuck or deadlocked, however the others wait" (
  hindrances: [Hindrance; 3],
  steps: List<DrawnStep>,
) {
  waits: List<Op> = hindrances.map(hindrance => match hindrance {
    :first_lock => Op.flock(:crossed(0))
    :second_lock => :flock(:crossed(1))
    :folder => :mkdir(:silent)
    :slowness => :sleep(2s)
  })

  program = [Op.checkpoint("start")] + waits + [Op.log_forever]
  exercise = Exercise { ..for_drawn_steps, max_kills: 1 }
  expect toy.play(program, exercise, spelled(steps)).outcome is :broken(:stuck | :deadlocked)
}

test "copies that get nowhere have one last chance each, however they wait" (
  first: LockId?,
  later: List<LockId?>,
) {
  program: List<Op> = [:flock(:crossed(0)), :checkpoint("has one"), :waver([first] + later)]
  run = toy.play(program, Exercise { ..counting, max_turns: 10 }, "A B B A")
  expect run.outcome is :broken(:stuck | :deadlocked) and run.turns.size == 6
}

test "and whatever notes they write" (first: LockId?, later: List<LockId?>, style: NoteStyle) {
  start: List<Op> = [:flock(:crossed(0)), :checkpoint("has one")]
  wait = Op.waver([first] + later)
  exercise = Exercise { ..counting, max_turns: 10 }
  run = toy.play(start + [Op.keep_notes(style), wait], exercise, "A B B A")
  expect run.outcome is :broken(:stuck | :deadlocked)
  expect run.turns.count(turn => turn.status is :waiting(_, :spent)) == 2

  // A silent B is tried again for the note that A writes on leaving its checkpoint.
  if run.turns[2].status is :waiting(:silent, _) {
    expect run.turns.size == 7
  } else {
    expect run.turns.size == 6
    expect run.outcome == toy.play(start + [wait], exercise, "A B B A").outcome
  }
}
