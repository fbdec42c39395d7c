// The plan for a run, and the record of what happened in it.
import ./judge { Failure }
import ./scene { Scene }
import ./schedule { CopyId, Step }
import ./status { Status }

// A run takes those of `steps` that are possible, and after them the usual choice at each turn.
pub data Plan {
  cast: List<CopyId>,
  steps: List<Step>,
  // A draft cuts last chances short to save time, so its failure is only a guess.
  is_draft: Bool = false,
  is_brief: Bool = false,
}

// `step` is one of `choices`, which begin with the usual one. The rest are as the step left them.
pub data Turn {
  step: Step,
  choices: List<Step>,
  status: Status,
  scene: Scene,
  are_all_waiting: Bool,
}

pub type Outcome = kept | broken(Failure) | out_of_turns

pub data Run {
  cast: List<CopyId>,
  is_brief: Bool,
  opening: Scene,
  turns: List<Turn>,
  outcome: Outcome,
  last_output: Text = "",  // From the copy that had the last turn.
}

pub fn Run.steps(self) -> List<Step> { @turns.map(turn => turn.step) }

// The plan that repeats this run.
pub fn Run.plan(self) -> Plan { Plan { cast: @cast, steps: @steps(), is_brief: @is_brief } }
