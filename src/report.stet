// Words a finding for the student.
import ./exercise { Exercise }
import ./judge { Failure }
import ./run { Run }
import ./schedule { letter }
import ./search { Coverage, Doubt, Finding }
import ./story { quote, safe }
import ./trials { Reproduced }

// The story of a run that didn't end shows this many turns after the steps that start it off.
const further_turns = 5

pub fn exit_code(finding: Finding) -> u8 {
  claim (result == 0) == (finding.verdict is :passed(_))
  claim (result == 1) == (finding.verdict is :failed(_))

  match finding.verdict {
    :passed(_) => 0
    :failed(_) => 1
    :unsure(_) => 3
  }
}

pub fn write(finding: Finding, exercise: Exercise) -> Text {
  claim result.starts_with("PASSED") == (finding.verdict is :passed(_))
  claim result.starts_with("FAILED") == (finding.verdict is :failed(_))
  claim if finding.verdict is :passed(_) {
    ("PASSED: tried ".bytes + decimal_with_commas(finding.tried) + " schedule".bytes).is_prefix_of(
      result.bytes
    )
  }

  claim if finding.is_cut_short { result.ends_with("The time limit was reached.\n") }

  tried = finding.tried.with_noun("schedule", "schedules")
  ending = if finding.is_cut_short { "The time limit was reached.\n" } else { "" }
  match finding.verdict {
    :passed(coverage) => {
      details = count_long_waits(finding, exercise) + explain_coverage(coverage)
      "PASSED: tried {tried}, and every promise was kept.\n{details}{ending}"
    }
    :failed(again) => explain_failure(again, tried) + ending
    :unsure(doubt) => "UNSURE: tried {tried}.\n{explain_doubt(doubt, exercise)}{ending}"
  }
}

fn count_long_waits(finding: Finding, exercise: Exercise) -> Text {
  if exercise.max_long_waits == 0 or finding.verdict is :passed(:replayed(_)) { return "" }
  "Long waits were tried in {finding.with_long_waits.with_commas()} of them.\n"
}

fn explain_coverage(coverage: Coverage) -> Text {
  match coverage {
    :all => "The examiner has no others to try.\n"
    :budget_spent => "There are more, which a larger --schedules would try.\n"
    :time_spent => ""
    :strayed =>
      "The program didn't always act the same, so some may be repeats, and others missed.\n"
    :held_back => """
      Some orders may have been missed, as a copy was set aside with no paused copy to wait for.
      Is it slower than `patience`, does it repeat a checkpoint's name, or does its wait time out?

      """
    :replayed(run) => "Its steps were: {schedule.format(run.steps())}\n\n{story.tell(run)}"
  }
}

fn explain_doubt(doubt: Doubt, exercise: Exercise) -> Text {
  match doubt {
    :unrepeatable => """
      A schedule came out differently when it was run again in a fresh folder.
      Does the program depend on the time, on chance, or on a file outside its folder?

      """
    :out_of_turns(run) => explain_run_out(run, exercise)
    :no_checkpoints =>
      "The program announced no checkpoint, so its copies couldn't be made to collide.\n"
    :never_reached(name) =>
      "The exercise has a promise about {quote(name)}, which no copy announced.\n"
    :too_soon => ""
  }
}

fn explain_run_out(run: Run, exercise: Exercise) -> Text {
  steps = search.shortest_beginning(run, exercise)
  """
    This one was still going after {run.turns.size.with_noun("turn", "turns")}.
    Either the program loops forever, or the exercise needs a larger `turns`.

    {story.tell_beginning(run, steps.size + further_turns)}
    To run it yourself, add: --replay "{schedule.format(steps)}"

    """
}

fn explain_failure(again: Reproduced, tried: Str) -> Text {
  """
    FAILED: {headline(again.failure, again.run)}

    {story.tell(again.run)}{evidence(again.failure, again.run)}
    Tried {tried}. This one failed again in a fresh folder.
    To run it yourself, add: --replay "{schedule.format(again.run.steps())}"

    """
}

fn headline(failure: Failure, run: Run) -> Text {
  ending = run.turns.last() else panic("a run has a copy, and so a turn")
  match failure {
    :exited(_) | :signaled(_) =>
      "copy {letter(ending.step.who)} {story.describe(ending.status, ending.scene)}."
    :deadlocked => "deadlock. Every copy that's left is waiting for a lock that one of them holds."
    :stuck => "stuck. Every copy that's left was given time to go on, and none did."
    :not_alone(names) =>
      "two copies are at {names.map(name => quote(name)).join(" or ")} at the same time."
    :miscounted(file, low, high) => {
      wanted = if low == high { "{low}" } else { "a number from {low} to {high}" }
      found = ending.scene.files.get(file).map(contents => story.show(contents)) else "missing"
      "{safe(file)} should hold {wanted}, but is {found}."
    }
    :left_behind(file) => "{safe(file)} should be gone at the end."
    :check_failed(command, _) => "this check didn't pass: {safe(command)}"
  }
}

fn evidence(failure: Failure, run: Run) -> Text {
  match failure {
    :exited(_) | :signaled(_) => excerpt("The copy's output ended with:", run.last_output)
    :check_failed(_, output) => excerpt("The check printed:", output)
    :deadlocked | :stuck | :not_alone(_) | :miscounted(_, _, _) | :left_behind(_) => ""
  }
}

fn excerpt(heading: Str, output: Str) -> Text {
  if output.is_blank() { return "" }
  "\n{heading}\n{output.lines().map(line => "  {safe(line.replace("\t", "    "))}\n").join("")}"
}
