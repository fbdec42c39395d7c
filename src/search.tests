import random
import /test/model
import ./judge
import ./toy { Op, ToyTrials, counting, explored, increment, three_copies, with_a_kill }

const atomic_increment: List<Op> = [:checkpoint("before"), :read, :write]
const patient = Exercise { ..counting, timeout: 1m }

// Three copies of two turns each can be interleaved in 6! / (2! 2! 2!) = 90 ways.
test "every order is tried once"
    with Trials = ToyTrials { program: atomic_increment, exercise: three_copies } {
  budget = each(1, 89, 90, 91)
  found = explore(Exercise { ..three_copies, max_schedules: budget })
  expect found.tried == min(budget, 90)
  expect found.verdict == :passed(if budget < 90 { :budget_spent } else { :all })
  expect Set.of(Trials.runs.map(run => schedule.format(run.steps()))).size == found.tried
}

// Each of the 6 orders comes with no kill, with A killed, and with B killed.
test "every kill is tried"
    with Trials = ToyTrials { program: atomic_increment, exercise: with_a_kill } {
  expect explore(with_a_kill) == Finding { verdict: :passed(:all), tried: 18 }
}

test "a race is found and run again" with Trials = ToyTrials { program: increment } {
  expect explore(counting)
    is Finding { verdict: :failed(_), tried: 3, with_long_waits: 0, is_cut_short: false }
  expect Trials.run.calls.count(call => not call.args.plan.is_draft) == 4
  expect Trials.runs[2] == Trials.runs[3]
}

test "a race is found after a slow start"
    with Trials = ToyTrials { program: [Op.sleep(2s)] + increment } {
  expect explore(counting).verdict is :failed(_)
}

// B's lock is news to A, which then goes on in an ordinary turn.
test "and after slow work under the wrong lock"
    with Trials = ToyTrials { program: [Op.flock(:crossed(0)), Op.sleep(3s)] + increment } {
  expect explore(counting).verdict is :failed(_)
}

test "a race is found after a loop that changes nothing" {
  lap: List<Op> = if each(true, false) {
    [:checkpoint("a")]
  } else {
    [:checkpoint("a"), :checkpoint("b")]
  }

  var machine = ToyTrials {
    program: List.filled(each(2, 3, 8), lap).join([]) + increment,
    exercise: patient,
  }

  found = machine.explore()
  expect found.verdict is :failed(again) and again.failure is :miscounted(_, _, _)
}

// A last chance goes past the third checkpoint, so this race isn't found.
test "a pass says so if a copy was set aside though it could have gone on"
    with Trials = ToyTrials {
      program: [Op.checkpoint("read"), Op.checkpoint("read")] + increment,
    } {
  expect explore(counting).verdict == :passed(:held_back)
}

test "and if the copy went on without a last chance"
    with Trials = ToyTrials { program: [Op.flock(:crossed(0)), Op.sleep(3s)] + atomic_increment } {
  expect explore(counting).verdict == :passed(:held_back)
}

test "a failure that doesn't repeat is neither reported nor passed"
    with Trials = ToyTrials { program: atomic_increment, odd_runs: [3], odd_program: increment } {
  expect explore(counting) == Finding { verdict: :unsure(:unrepeatable), tried: 6 }
}

test "nor is it reported by a replay"
    with Trials = ToyTrials { program: atomic_increment, odd_runs: [1], odd_program: increment } {
  expect replay(counting, schedule.parse("A B", 2)).verdict == :unsure(:unrepeatable)
}

test "failing by other steps isn't a repeat"
    with Trials = ToyTrials { program: increment, odd_runs: [2], odd_program: [] } {
  expect replay(counting, schedule.parse("A B", 2)).verdict == :unsure(:unrepeatable)
}

test "nor is crashing with another code"
    with Trials = ToyTrials {
      program: [:when(:counter_is(0), :exit(1))],
      odd_runs: [2],
      odd_program: [:when(:counter_is(0), :exit(2))],
    } {
  expect replay(counting, schedule.parse("A", 2)).verdict == :unsure(:unrepeatable)
}

test "a program that strays isn't said to be covered"
    with Trials = ToyTrials {
      program: atomic_increment,
      odd_runs: [5],
      odd_program: [:read, :write],
    } {
  expect explore(counting).verdict == :passed(:strayed)
}

const locking: List<Op> = [Op.mkdir(:noted)] + increment + [Op.rmdir]

test "after a schedule has run out, each gets 100 turns, until ten have run out" {
  (turns, later) = each((1000, 100), (101, 100), (99, 99))
  exercise = Exercise { ..with_a_kill, max_turns: turns }
  var machine = ToyTrials { program: locking, exercise }
  found = machine.explore()
  expect found.verdict is :unsure(:out_of_turns(_)) and found.tried == machine.runs.size
  expect machine.runs.filter(run => run.outcome is :out_of_turns).map(run => run.turns.size)
    == [turns] + List.filled(9, later)
  expect machine.runs.last()?.outcome == :out_of_turns
}

test "so does each that's tried to shorten a failure"
    with Trials = ToyTrials {
      program: [Op.mkdir(:noted), Op.checkpoint("locked"), Op.rmdir] + increment,
      exercise: Exercise { ..with_a_kill, copies: 3 },
    } {
  expect explore(Exercise { ..with_a_kill, copies: 3 }).verdict is :failed(_)
  first = Trials.runs.find_where(run => run.outcome is :out_of_turns) else panic("one is endless")
  expect Trials.plans.last_items(3).any(plan => plan.is_draft)
  expect Trials.plans[first + 1..].all(plan => plan.is_brief)
}

test "running out comes ahead of a failure that doesn't repeat, before it or after" {
  odd_run = each(1, 10)
  var machine = ToyTrials {
    program: locking,
    exercise: with_a_kill,
    odd_runs: [odd_run],
    odd_program: locking + [Op.when(:counter_is(1), :exit(1))],
  }

  expect machine.explore().verdict is :unsure(:out_of_turns(_))
  expect machine.runs[odd_run - 1].outcome is :broken(_)
}

test "and ahead of a promised checkpoint that's never reached"
    with Trials = ToyTrials { program: locking, exercise: with_a_kill } {
  expect explore(Exercise { ..with_a_kill, promises: [:alone(["inside"])] }).verdict
    is :unsure(:out_of_turns(_))
}

test "a program with no checkpoints doesn't pass"
    with Trials = ToyTrials { program: [:read, :write] } {
  expect explore(counting).verdict == :unsure(:no_checkpoints)
}

test "nor does one that skips a promised checkpoint"
    with Trials = ToyTrials { program: atomic_increment } {
  expect explore(Exercise { promises: [:alone(["before", "inside"])] }).verdict
    == :unsure(:never_reached("inside"))
}

test "a replay has only the copies that it names"
    with Trials = ToyTrials { program: increment, exercise: three_copies } {
  expect replay(three_copies, schedule.parse("C C A", 3)).verdict is :passed(:replayed(run))
    and schedule.format(run.steps()) == "C C A A"
}

fn toy_for(case: model.Case, budget: Int) -> ToyTrials {
  var promises = copy counting.promises
  if case.promises_gone { promises.push(:gone("lock")) }
  if not case.inside_names().is_empty() { promises.push(:alone(case.inside_names())) }

  program = List.filled_by(case.ops.size, at => match case.ops[at] {
    :read => Op.read
    :write => :write
    :checkpoint(_) => :checkpoint(model.checkpoint_name(at))
    :lock(lock) => :flock(:fixed(lock))
    :lock_crossed(lock) => :flock(:crossed(lock))
    :unlock_all => :unlock_all
    :make_folder => :mkdir(if case.notes_retries { :noted } else { :announced })
    :remove_folder => :rmdir
  })

  ToyTrials {
    program: if case.is_impatient { [Op.lose_patience] + program } else { program },
    exercise: Exercise {
      copies: case.copies,
      max_kills: case.kills,
      max_long_waits: case.long_waits,
      max_schedules: budget,
      promises,
    },
  }
}

fn fault_of(failure: judge.Failure) -> model.Fault? {
  match failure {
    :not_alone(_) => :not_alone
    :deadlocked => :deadlocked
    :stuck => :stuck
    :miscounted(_, _, _) => :miscounted
    :left_behind(_) => :left_behind
    :exited(_) | :signaled(_) | :check_failed(_, _) => none
  }
}

test "a drawn program gets the model's verdict, by the model's schedules" (seed: u32) {
  budget = 120
  var rng = random.new(seed)
  case = model.draw(edit rng)
  var machine = toy_for(case, budget)
  found = machine.explore()
  answer = case.answer(budget)

  if found.verdict is :failed(again) {
    expect case.fault_after(schedule.format(again.run.steps())) is some(fault)
      and fault_of(again.failure) == fault
    return
  }

  tried = Set.of(machine.runs.map(run => schedule.format(run.steps())))
  expect found.tried == tried.size
  expect tried.all(steps => case.fault_after(steps) is none)
  if answer is some(whole) {
    expect found.verdict == :passed(:all) and tried == Set.of(whole.schedules)
  } else {
    expect found.verdict == :passed(:budget_spent) and found.tried == budget
  }
}

// Some of its schedules may be endless, or just longer than `turns`.
fn draw_long(edit rng: random.Rng) -> (model.Case, ToyTrials) {
  var case = model.draw(edit rng)
  case.notes_retries = rng.below(4) > 0
  if case.notes_retries and not case.ops.has(:make_folder) {
    case.ops.insert(rng.below(case.ops.size + 1), :make_folder)
    case.ops.push(:remove_folder)
  }

  var machine = toy_for(case, 1 + rng.below(60))
  machine.exercise.max_turns = if rng.below(2) == 0 { 1 + rng.below(30) } else { 150 }
  (case, machine)
}

test "the search goes on past schedules that run out of turns, as the model's does" (seed: u32) {
  var rng = random.new(seed)
  (case, drawn) = draw_long(edit rng)
  var machine = copy drawn
  found = machine.explore()
  expected = case.search(drawn.exercise.max_schedules, drawn.exercise.max_turns)

  expect found.tried == expected.plans.size
  expect machine.plans[..found.tried].map(plan => schedule.format(plan.steps)) == expected.plans
  expect (found.verdict is :failed(_)) == expected.has_failed
  expect (found.verdict is :unsure(:out_of_turns(_)))
    == (not expected.has_failed and not expected.ran_out.is_empty())
  if found.verdict is :unsure(:out_of_turns(shown)) {
    expect shown == toy.play(drawn.program, drawn.exercise, expected.ran_out[0])
  }
}

test "long waits are tried, counted and judged as the model's are" (seed: u32) {
  var rng = random.new(seed)
  var case = model.Case { ..model.draw(edit rng), long_waits: 1 + rng.below(2) }

  // Most drawn programs would fail before their first long wait.
  if not case.ops.has(:make_folder) { case.ops.insert(0, :lock(0)) } else { case.kills = 0 }
  impatient = model.Case { ..case, is_impatient: true }
  case.is_impatient =
    rng.below(2) == 0 and not impatient.can_have(:stuck) and not impatient.can_have(:deadlocked)

  var machine = toy_for(case, 120)
  machine.exercise.timeout = patient.timeout
  found = machine.explore()
  expected = case.search(machine.exercise.max_schedules, machine.exercise.max_turns)

  expect machine.plans[..found.tried].map(plan => schedule.format(plan.steps)) == expected.plans
  expect found.with_long_waits == expected.plans.count(plan => plan.contains("wait-"))
  if found.verdict is :failed(again) {
    expect case.fault_after(schedule.format(again.run.steps())) is some(fault)
      and fault_of(again.failure) == fault
  } else {
    expect found.verdict is :passed(_) and not expected.has_failed
  }
}

test "wherever time runs out, the search has found what the model's had by then" (seed: u32) {
  var rng = random.new(seed)
  (case, drawn) = draw_long(edit rng)
  var machine = copy drawn
  whole = machine.explore()
  expect explored(drawn, machine.runs.size) == whole and not whole.is_cut_short

  for runs in [rng.below(machine.runs.size), min(whole.tried, machine.runs.size - 1)] {
    found = explored(drawn, runs)
    expected = case.search(min(runs, drawn.exercise.max_schedules), drawn.exercise.max_turns)
    expect found.is_cut_short and found.tried == expected.plans.size
    match found.verdict {
      :failed(again) => expect runs > found.tried and again.run == machine.runs[found.tried]
      :unsure(:out_of_turns(_)) => expect runs == found.tried and not expected.ran_out.is_empty()
      :unsure(:too_soon) => expect runs == found.tried
        and expected.ran_out.is_empty()
        and (runs == 0 or expected.has_failed)
      else => expect found.verdict == :passed(:time_spent)
        and runs > 0
        and expected.ran_out.is_empty()
        and not expected.has_failed
    }
  }
}

test "a failure that there's no time to run again is neither reported nor passed" {
  too_soon = Finding { verdict: :unsure(:too_soon), tried: 3, is_cut_short: true }
  expect explored(ToyTrials { program: increment }, 3) == too_soon

  runs = each(0, 1)
  var machine = ToyTrials { program: increment, runs_in_time: runs }
  expect (with Trials = edit machine { replay(counting, schedule.parse("A B", 2)) })
    == Finding { ..too_soon, tried: runs }
}

test "a search that's cut short keeps its doubts" {
  (machine, runs, verdict) = each(
    (
      ToyTrials { program: atomic_increment, odd_runs: [3], odd_program: increment },
      5,
      Verdict.unsure(:unrepeatable),
    ),
    (
      ToyTrials { program: atomic_increment, odd_runs: [5], odd_program: [:read, :write] },
      5,
      Verdict.passed(:strayed),
    ),
    (ToyTrials { program: [:read, :write] }, 1, Verdict.unsure(:no_checkpoints)),
  )
  found = explored(machine, runs)
  expect found.verdict == verdict and found.is_cut_short
}

fn replayed_run(machine: ToyTrials, steps: [Step]) -> Run {
  var provider = copy machine
  _ = with Trials = edit provider { replay(machine.exercise, steps) }
  provider.runs[0]
}

fn beginning_of(machine: ToyTrials, steps: Str) -> Text {
  run = toy.play(machine.program, machine.exercise, steps)
  schedule.format(shortest_beginning(run, machine.exercise))
}

test "a beginning names each copy that moves, unless a check makes them all run" {
  stale = ToyTrials { program: locking, exercise: with_a_kill }
  expect beginning_of(stale, "A kill-A B B B") == "A kill-A B"
  checked = Exercise { ..with_a_kill, promises: [:check("true")] }
  expect beginning_of(ToyTrials { ..stale, exercise: checked }, "A kill-A B B B") == "A kill-A"
}

test "passing over a copy that never starts needs no step, but a kill does" {
  short = Exercise { ..three_copies, max_kills: 1, max_turns: 4 }
  expect beginning_of(ToyTrials { program: increment, exercise: short }, "A A C C") == "A A C"

  // B is set aside at its second turn. A is the usual choice then, and the only other is the kill.
  waiting = ToyTrials { program: [:follow(0)], exercise: Exercise { ..short, max_turns: 3 } }
  expect beginning_of(waiting, "B B kill-B") == "B B kill-B"
}

test "a replay of the beginning takes the same turns, and none of a shorter one does" (seed: u32) {
  var rng = random.new(seed)
  var machine = draw_long(edit rng).1
  if rng.below(3) == 0 { machine.exercise.promises.push(:check("true")) }
  if rng.below(3) == 0 {
    wait: Op = if rng.below(2) == 0 { :follow(0) } else { :sleep(2s) }
    machine.program.insert(rng.below(machine.program.size + 1), wait)
  }

  machine.exercise.max_long_waits = rng.below(3)
  copies = machine.exercise.copies
  planned = List
    .filled_by(rng.below(12), _ => Step {
      who: rng.below(copies),
      action: if rng.below(4) == 0 { :kill } else { :go },
    })
    .flat_map(step => [step, Step { ..step, action: :long_wait }].list())

  run = if rng.below(2) == 0 {
    replayed_run(machine, planned)
  } else {
    toy.play(machine.program, machine.exercise, schedule.format(planned))
  }

  beginning = shortest_beginning(run, machine.exercise)
  expect beginning == run.steps().first_items(beginning.size)
  expect replayed_run(machine, beginning).steps() == run.steps()
  for size in 1..beginning.size {
    expect replayed_run(machine, beginning[..size]).steps() != run.steps()
  }
}

// A delay looks like a wait, but ends by itself and changes nothing.
test "a delay neither fails a right program, nor hides a fault without a word" (seed: u32) {
  budget = 120
  var rng = random.new(seed)
  case = model.draw(edit rng)
  answer = case.answer(budget) else return

  var machine = toy_for(case, budget)
  machine.exercise.timeout = patient.timeout
  length = 2 + rng.below(4)
  delay: List<Op> = if rng.below(2) == 0 {
    [:sleep(1s * length)]
  } else {
    List.filled(length, Op.checkpoint("lap"))
  }

  at = rng.below(machine.program.size + 1)
  machine.program = machine.program[..at] + delay + machine.program[at..]
  found = machine.explore()
  expect found.verdict is not :unsure(_)
  if not answer.faults.is_empty() {
    expect found.verdict is not :passed(:all)
  } else if found.verdict is :failed(again) {
    // The copies can change places at a delay, so it may show what a checkpoint there would.
    var finer = copy case
    finer.ops.insert(at, :checkpoint(false))
    expect fault_of(again.failure) is some(fault) and finer.can_have(fault)
  }
}

test "the failure that's shown doesn't come from leaving a copy out" (seed: u32) {
  var rng = random.new(seed)
  case = model.draw(edit rng)
  var machine = toy_for(case, 120)
  machine.program.insert(rng.below(machine.program.size + 1), :follow(rng.below(case.copies)))
  :failed(again) = machine.explore().verdict else return
  steps = schedule.format(again.run.steps())
  expect toy.play(machine.program, machine.exercise, steps).outcome is :broken(_)
}
