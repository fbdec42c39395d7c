// A schedule is the list of the examiner's decisions, written as in "A B wait-B kill-A B".

pub type CopyId = Int where 0 <= it < 26

// A turn's choices come in this order.
pub table Action | prefix: Str {
  go             | ""
  kill           | "kill-"
  long_wait      | "wait-"
}

pub data Step { who: CopyId, action: Action = :go }

pub data BadStep { word: Text }

pub fn letter(who: CopyId) -> Text { "{Char(u8(Int('A') + who))}" }

pub fn format(steps: [Step]) -> Text { steps.map(format_step).join(" ") }

fn format_step(step: Step) -> Text { "{step.action.prefix}{letter(step.who)}" }

// Reads a schedule that names only the first `copies` letters.
pub fn parse(text: Str, copies: Int) -> List<Step> {
  var steps = List<Step>()
  for word in text.words() {
    action = Action.all.last_where(known => word.starts_with(known.prefix)) else :go
    name = word.trim_prefix(action.prefix)
    if name.size != 1 { fail BadStep { word } }
    who = CopyId.of(Int(name[0]) - Int('A')) else fail BadStep { word }
    if who >= copies { fail BadStep { word } }
    steps.push(Step { who, action })
  }

  steps
}
