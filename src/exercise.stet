// The exercise file, in which a teacher says what to run and what is promised.
import system
import time
import ./schedule { CopyId }

// Each copy is named by a letter.
pub type CopyCount = Int where 1 <= it <= 26
pub type Positive = Int where 1 <= it

pub type Promise =
  | count(file: Text, start: Int, per_copy: Positive)
  | gone(file: Text)
  | alone(checkpoints: List<Text>)
  | check(command: Text)

pub data Exercise {
  copies: CopyCount = 2,
  max_kills: Size = 0,
  max_long_waits: Size = 0,
  max_schedules: Positive = 200,
  max_turns: Positive = 1000,
  // How long a copy may run without a checkpoint before another gets a turn.
  patience: Duration = 1s,
  // How long a waiting copy is given in a long wait, or once no other can move.
  timeout: Duration = 3s,
  // The exit code by which a copy says that it found the lock taken, and did nothing.
  give_up_code: u8? = none,
  files: Map<Text, Text> = Map(),
  promises: List<Promise> = [],
}

pub fn Exercise.everyone(self) -> List<CopyId> { List.filled_by(@copies, who => CopyId(who)) }

// A teacher's own check may count on every copy having run.
pub fn Exercise.holds_for_fewer_copies(self) -> Bool {
  not @promises.any(promise => promise is :check(_))
}

pub table Problem | message: Str {
  unknown_word    | "a line begins with copies, kills, long-waits, schedules, turns, patience, timeout, give-up, file or promise"
  unknown_promise | "a promise is count, gone, alone or check"
  bad_copies      | "expected a number of copies from 1 to 26"
  bad_kills       | "expected a number of kills, 0 or more"
  bad_long_waits  | "expected a number of long waits, 0 or more"
  not_positive    | "expected a whole number, 1 or more"
  bad_duration    | "expected a length of time, such as 500ms or 2s"
  bad_exit_code   | "expected an exit code from 1 to 255"
  bad_file_name   | "expected a file's name, with no slash or space"
  no_start        | "a count needs an earlier `file` line that puts a whole number in its file"
  counted_already | "this file's lines have to come before the promise that counts it"
  no_checkpoint   | "expected the names of checkpoints, with commas between them"
  no_command      | "expected a shell command"
}

pub type Invalid = line(number: Int, problem: Problem) | no_promise

pub Invalid is Shown {
  fn text(self) -> LogLine {
    match self {
      :line(number, problem) => "line {number}: {system.unquoted_line(problem.message)}"
      :no_promise => "the exercise has no `promise` line"
    }
  }
}

pub fn parse(text: Str) -> Exercise {
  claim if succeeds { not result.promises.is_empty() }

  var exercise = Exercise {}
  for index, line in text.trim_prefix("\u{feff}").lines() {
    if line.is_blank() or line.trim().starts_with("#") { continue }
    exercise.add_line(line) catch problem { fail Invalid.line(index + 1, problem) }
  }

  if exercise.promises.is_empty() { fail Invalid.no_promise }
  exercise
}

fn Exercise.add_line(edit self, line: Str) {
  (word, rest) = first_word(line)
  match word {
    "copies" => @copies = CopyCount.of(number(rest, :bad_copies)) else fail Problem.bad_copies
    "kills" => @max_kills = allowance(rest, :bad_kills)
    "long-waits" => @max_long_waits = allowance(rest, :bad_long_waits)
    "schedules" => @max_schedules = positive(rest)
    "turns" => @max_turns = positive(rest)
    "patience" => @patience = duration(rest)
    "timeout" => @timeout = duration(rest)
    "give-up" => @give_up_code = exit_code(rest)
    "file" => @add_file_line(rest)
    "promise" => @promises.push(@parse_promise(rest))
    else => fail Problem.unknown_word
  }
}

fn Exercise.add_file_line(edit self, text: Str) {
  (name, line) = first_word(text)
  if @promises.any(promise => promise is :count(file, _, _) and file == name) {
    fail Problem.counted_already
  }

  edit contents = @files.get_or_insert(file_name(name), "")
  if not line.is_empty() { contents.add("{line}\n") }
}

fn Exercise.parse_promise(self, text: Str) -> Promise {
  (kind, rest) = first_word(text)
  match kind {
    "count" => {
      (name, per_copy) = first_word(rest)
      start = @files.get(name)?.trim().to_int() else fail Problem.no_start
      :count(name, start, if per_copy.is_empty() { 1 } else { positive(per_copy) })
    }
    "gone" => :gone(file_name(rest))
    "alone" => {
      names: List<Text> = rest.split(',').map(name => copy name.trim())
      if names.any(name => name.is_empty()) { fail Problem.no_checkpoint }
      :alone(names)
    }
    "check" => if rest.is_empty() { fail Problem.no_command } else { :check(rest) }
    else => fail Problem.unknown_promise
  }
}

const blank = ascii_set(" \t")

fn first_word(text: Str) -> (Str, Str) {
  trimmed = text.trim()
  end = trimmed.find_in(blank) else trimmed.size
  (trimmed[..end], trimmed[end..].trim())
}

fn number(text: Str, problem: Problem) -> Int { text.to_int() else fail problem }

fn allowance(text: Str, problem: Problem) -> Size {
  Size.of(number(text, problem)) else fail problem
}

fn positive(text: Str) -> Positive {
  Positive.of(number(text, :not_positive)) else fail Problem.not_positive
}

fn duration(text: Str) -> Duration {
  length = time.parse_duration(text) else fail Problem.bad_duration
  if length <= 0s { fail Problem.bad_duration }
  length
}

fn exit_code(text: Str) -> u8 {
  code = number(text, :bad_exit_code)
  if not 1 <= code <= 255 { fail Problem.bad_exit_code }
  u8(code)
}

fn file_name(name: Str) -> Str {
  if name is "" | "." | ".." or name.bytes.any(byte => byte is '/' | ' ' | '\t' | 0) {
    fail Problem.bad_file_name
  }

  name
}
