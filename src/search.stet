// Tries schedules until one fails, the exercise's budget is spent or time is up.
//
// The first schedule takes the usual choice at every turn. Each later one follows an earlier one
// for a while, and then departs from it. Those with the fewest departures come first, since most
// races need only one or two. None departs from one that ran out of turns.
import ./exercise { Exercise, Promise }
import ./run { Plan, Run }
import ./schedule { CopyId, Step }
import ./shorten { shorten }
import ./trials { OutOfTime, Reproduced, Trials }

// The search stops once this many schedules have run out of turns.
const max_run_outs = 10

pub type Coverage =
  | all  // No schedule is left.
  | budget_spent
  | time_spent
  | strayed    // The program didn't always act the same, so a schedule may have come up twice.
  | held_back  // A copy was set aside that may not have had to wait.
  | replayed(Run)

pub type Doubt =
  | unrepeatable
  | out_of_turns(first: Run)
  | no_checkpoints
  | never_reached(checkpoint: Text)
  | too_soon  // Time was up before any schedule had ended, or before a failure was run again.

pub type Verdict = passed(Coverage) | failed(Reproduced) | unsure(Doubt)

// `tried` leaves out the runs that only repeat or shorten a failure. `with_long_waits` is how many
// of a search's schedules had a long wait.
pub data Finding {
  verdict: Verdict,
  tried: Int,
  with_long_waits: Int = 0,
  is_cut_short: Bool = false,
}

spec fn is_in_full(plan: Plan, exercise: Exercise) -> Bool {
  not plan.is_draft and every who in 0..exercise.copies { plan.cast.has(who) }
}

spec fn has_run_out(run: Run, exercise: Exercise) -> Bool {
  run.outcome is :out_of_turns
    and any Trials.run(asked) returned answer {
      answer is :ran(past)
        and identical(past, run)
        and is_in_full(asked, exercise)
        and not asked.is_brief
    }
}

spec fn runs_with_long_waits() -> Int {
  Trials.run.calls.count(
    call => call.result is :ran(run) and run.turns.any(turn => turn.step.action is :long_wait)
  )
}

spec fn runs_ended() -> Int { Trials.run.calls.count(call => call.result is :ran(_)) }

spec fn is_time_up() -> Bool { Trials.run returned :out_of_time }

pub fn explore(exercise: Exercise) -> Finding {
  claim if succeeds { result.tried <= exercise.max_schedules }
  claim if succeeds {
    result.tried >= 1
      or (result.tried == 0 and result.is_cut_short and result.verdict is :unsure(:too_soon))
  }

  // It's cut short just when time was up, and then it asks for no other run.
  claim if succeeds { result.is_cut_short == is_time_up() }
  claim before Trials.run(_) { not is_time_up() }

  // Nor does it then say that nothing is left to try.
  claim if succeeds and result.is_cut_short { result.verdict is not :passed(:all) }

  // A pass counts every run that ended, and every one of them kept the promises.
  claim if succeeds and result.verdict is :passed(_) {
    result.tried == runs_ended()
      and every Trials.run(_) returned answer {
        answer is :out_of_time or (answer is :ran(run) and run.outcome is :kept)
      }
  }

  // It also counts just those in which a long wait was taken.
  claim if succeeds and result.verdict is :passed(_) {
    result.with_long_waits == runs_with_long_waits()
  }

  // None of them was a draft, or left a copy out.
  claim if succeeds and result.verdict is :passed(_) {
    every Trials.run(asked) returned _ { is_in_full(asked, exercise) }
  }

  // The run that's shown for running out did run out, with every copy and all its turns.
  claim if succeeds and result.verdict is :unsure(:out_of_turns(shown)) {
    has_run_out(shown, exercise)
  }

  var frontier = Frontier {}, tried = 0, with_long_waits = 0, has_unrepeatable = false
  var run_outs = 0, first_run_out: Run? = none, is_cut_short = false, has_unconfirmed = false
  var plan = Plan { cast: exercise.everyone(), steps: [] }
  loop {
    invariant not is_cut_short and not has_unconfirmed and not is_time_up()
    invariant has_unrepeatable or tried == runs_ended()
    invariant has_unrepeatable or with_long_waits == runs_with_long_waits()
    invariant has_unrepeatable
      or first_run_out is not none
      or every Trials.run(_) returned answer { answer is :ran(past) and past.outcome is :kept }
    invariant has_unrepeatable or every Trials.run(asked) returned _ { is_in_full(asked, exercise) }
    invariant if first_run_out is some(shown) { has_run_out(shown, exercise) }
    invariant is_in_full(plan, exercise)
      and every queued in frontier.plans { is_in_full(queued, exercise) }

    plan.is_brief = first_run_out is not none
    run = trials.fresh(plan) catch OutOfTime(_) {
      is_cut_short = true
      break
    }

    tried += 1
    if run.turns.any(turn => turn.step.action is :long_wait) { with_long_waits += 1 }
    match run.outcome {
      :kept => {}
      :out_of_turns => {
        run_outs += 1
        if first_run_out is none { first_run_out = run }
      }
      :broken(_) => {
        repeat = trials.reproduce(run) catch OutOfTime(_) {
          is_cut_short = true
          has_unconfirmed = true
          break
        }

        if repeat is some(again) {
          shown = shorten(again, exercise) catch OutOfTime(_) {
            is_cut_short = true
            again
          }

          return Finding { verdict: :failed(shown), tried, with_long_waits, is_cut_short }
        }

        has_unrepeatable = true
      }
    }

    if run.outcome is not :out_of_turns {
      frontier.learn(plan, run, room: exercise.max_schedules - tried)
    }

    if tried == exercise.max_schedules or run_outs == max_run_outs { break }
    plan = frontier.plans.pop_front() else break
  }

  verdict: Verdict = if first_run_out is some(run) {
    :unsure(:out_of_turns(run))
  } else if has_unrepeatable {
    :unsure(:unrepeatable)
  } else if tried == 0 or has_unconfirmed {
    :unsure(:too_soon)
  } else if frontier.blind_spot(exercise.promises) is some(doubt) {
    :unsure(doubt)
  } else {
    :passed(frontier.coverage(is_cut_short))
  }

  Finding { verdict, tried, with_long_waits, is_cut_short }
}

pub fn replay(exercise: Exercise, steps: [Step]) -> Finding {
  claim if succeeds and result.verdict is :passed(_) {
    result.tried == Trials.run.calls.size
      and last Trials.run returned :ran(run)
      and run.outcome is :kept
  }

  claim if succeeds { result.is_cut_short == is_time_up() }
  claim if succeeds and result.is_cut_short {
    result.verdict is :unsure(:too_soon) and result.tried == runs_ended()
  }

  run = trials.fresh(Plan { cast: replay_cast(exercise, steps), steps }) catch OutOfTime(_) {
    return Finding { verdict: :unsure(:too_soon), tried: 0, is_cut_short: true }
  }

  verdict: Verdict = match run.outcome {
    :kept => :passed(:replayed(run))
    :out_of_turns => :unsure(:out_of_turns(run))
    :broken(_) => {
      repeat = trials.reproduce(run) catch OutOfTime(_) {
        return Finding { verdict: :unsure(:too_soon), tried: 1, is_cut_short: true }
      }

      if repeat is some(again) { :failed(again) } else { :unsure(:unrepeatable) }
    }
  }

  Finding { verdict, tried: 1 }
}

fn replay_cast(exercise: Exercise, steps: [Step]) -> List<CopyId> {
  var cast = exercise.everyone()
  if exercise.holds_for_fewer_copies() and not steps.is_empty() {
    cast.retain(who => steps.any(step => step.who == who))
  }

  cast
}

// The fewest of a run's first steps, and at least one, with which `replay` takes all the same
// turns.
pub fn shortest_beginning(run: Run, exercise: Exercise) -> List<Step> {
  steps = run.steps()

  // A copy that never had a turn may be left out of the replay, which then can't choose it.
  cast = replay_cast(exercise, steps)
  var length = 1
  for at, turn in run.turns {
    usual = turn.choices.first_where(choice => choice.action is :go and cast.has(choice.who))
    brings_a_copy_in = exercise.holds_for_fewer_copies()
      and steps.find_where(step => step.who == turn.step.who) == at
    if turn.step != usual or brings_a_copy_in { length = at + 1 }
  }

  steps[..length]
}

// The schedules that are still to be tried, and what the others have shown.
type Frontier {
  plans: Deque<Plan> = Deque(),
  has_left_some_out: Bool = false,
  has_strayed: Bool = false,
  // If the promises were still kept, one of those copies may not have had to wait.
  have_all_waited: Bool = false,
  checkpoints: Set<Text> = Set(),
}

// Queues the departures from a run, up to `room` plans in all. Departures from its planned steps
// were queued by earlier runs, so no schedule is queued twice.
fn Frontier.learn(edit self, plan: Plan, run: Run, room: Int) {
  for turn in run.turns {
    if turn.status.checkpoint() is some(name) { @checkpoints.add(name) }
    if turn.are_all_waiting { @have_all_waited = true }
  }

  steps = run.steps()
  if steps.first_items(plan.steps.size) != plan.steps {
    @has_strayed = true
    return
  }

  for at in plan.steps.size..steps.size {
    for alternative in run.turns[at].choices.filter(choice => choice != steps[at]) {
      if @plans.size >= room {
        @has_left_some_out = true
        return
      }

      @plans.push_back(Plan { cast: plan.cast, steps: steps[..at] + [alternative] })
    }
  }
}

fn Frontier.coverage(self, is_cut_short: Bool) -> Coverage {
  if @has_strayed { return :strayed }
  if is_cut_short { return :time_spent }
  if @has_left_some_out { return :budget_spent }
  if @have_all_waited { :held_back } else { :all }
}

// Without checkpoints the copies never overlap, and any program would pass.
fn Frontier.blind_spot(self, promises: [Promise]) -> Doubt? {
  if @checkpoints.is_empty() { return :no_checkpoints }
  for promise in promises {
    :alone(names) = promise else continue
    if names.first_where(name => not @checkpoints.has(name)) is some(name) {
      return :never_reached(name)
    }
  }

  none
}
