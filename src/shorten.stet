// Makes a failing schedule easier to follow: fewer turns, fewer copies and fewer switches.
import ./exercise { Exercise }
import ./run { Plan, Run }
import ./schedule { Step }
import ./trials { OutOfTime, Reproduced, Trials }

pub fn shorten(found: Reproduced, exercise: Exercise) -> Reproduced {
  claim if succeeds {
    result.run.turns.size <= found.run.turns.size and result.failure.is_like(found.failure)
  }

  claim (fails OutOfTime) == (Trials.run returned :out_of_time)

  // A copy is left out only if the steps that are shown failed alike with it there, in a full run.
  claim if succeeds and result.run.cast != found.run.cast {
    any Trials.run(plan) returned answer {
      not plan.is_draft
        and plan.cast == found.run.cast
        and plan.steps == result.run.turns.map(turn => turn.step)
        and answer is :ran(run)
        and run.outcome is :broken(failure)
        and failure.is_like(found.failure)
    }
  }

  // Drafts nearly always show which copies are needless, but may take a slow one for stuck.
  for is_draft in [true, false] {
    simpler = simplify(found, exercise, is_draft)
    if fails_with_everyone(simpler.run, found, is_draft: false) { return simpler }
  }

  found
}

// Tries at most as many simpler schedules as the search may.
fn simplify(found: Reproduced, exercise: Exercise, is_draft: Bool) -> Reproduced {
  var best = copy found.run, tried = Set<Plan>()
  while tried.size < exercise.max_schedules {
    plans = simpler_plans(best.plan(), exercise.holds_for_fewer_copies())
    plan = plans.first_where(candidate => not tried.has(candidate)) else break
    tried.add(plan)
    run = trials.fresh(Plan { ..copy plan, is_draft: true })
    if not fails_like(run, found) or effort(run) >= effort(best) { continue }
    if fails_with_everyone(run, found, is_draft) { best = run }
  }

  if best.plan() == found.run.plan() { return found }
  trials.reproduce(best) else found
}

// A run may fail just for want of a copy that was left out.
fn fails_with_everyone(run: Run, found: Reproduced, is_draft: Bool) -> Bool {
  if run.cast == found.run.cast { return true }
  fails_like(trials.fresh(Plan { ..run.plan(), cast: copy found.run.cast, is_draft }), found)
}

fn fails_like(run: Run, found: Reproduced) -> Bool {
  run.outcome is :broken(failure) and failure.is_like(found.failure)
}

// How hard a run is to follow.
fn effort(run: Run) -> (Int, Int, Int) {
  (run.turns.size, run.cast.size, stretches(run.steps()).size)
}

fn simpler_plans(plan: Plan, may_drop_copies: Bool) -> List<Plan> {
  var plans = List<Plan>()
  if may_drop_copies and plan.cast.size > 1 {
    for dropped in plan.cast.reversed() {
      plans.push(Plan {
        ..plan,
        cast: plan.cast.filter(who => who != dropped),
        steps: plan.steps.filter(step => step.who != dropped),
      })
    }
  }

  steps = plan.steps
  for (start, end) in stretches(steps) {
    plans.push(Plan { ..plan, steps: steps[..start] + steps[end..] })
    plans.push(Plan { ..plan, steps: steps[..start] + steps[start + 1..] })

    // Joins the stretch to the same copy's previous one.
    previous = steps[..start].find_last_where(step => step.who == steps[start].who) else continue
    joined = steps[..=previous] + steps[start..end] + steps[previous + 1..start] + steps[end..]
    plans.push(Plan { ..plan, steps: joined })
  }

  plans
}

// Where each stretch of one copy's steps starts and ends.
fn stretches(steps: [Step]) -> List<(Int, Int)> {
  var bounds = List<(Int, Int)>(), start = 0
  for end in 1..=steps.size {
    if end == steps.size or steps[end].who != steps[start].who {
      bounds.push((start, end))
      start = end
    }
  }

  bounds
}
