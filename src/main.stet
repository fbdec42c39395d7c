import cli
import io
import sockets
import system
import tasks
import unix { SignalKind }
import ./bench { Setup }
import ./exercise
import ./report
import ./schedule
import ./search
import ./story
import ./trials { Trials }
import ./trouble { Trouble }

type TimeLimit = Duration where it > 0s, "has to be more than zero"

// Runs copies of PROGRAM in many orders, and checks the promises in the file EXERCISE.
data Options {
  interpreter: cli.Setting?,      // run PROGRAM with this, such as python3
  schedules: exercise.Positive?,  // try at most N schedules, whatever the exercise says
  time_limit: TimeLimit?,         // stop after this long, such as 30s, and report what was found
  replay: Text?,                  // run just this schedule, such as "A B kill-A B"
  exercise: cli.File,
  program: cli.File,
  arguments: List<Text>,
}

Options is cli.Cli {
  interpreter as "--with INTERPRETER",
  schedules as "--schedules N",
  time_limit as "--time-limit TIME",
  replay as "--replay SCHEDULE",
  exercise as "EXERCISE",
  program as "PROGRAM",
  arguments as "ARGUMENT"
}

// A signal that ended the examiner at once would leave a scratch folder behind. So it catches the
// requests to stop, and every other signal that ends a program and can be caught.
const stop_requests: List<SignalKind> = [:int, :term, :hup, :quit, :xcpu]

const other_fatal_signals: List<SignalKind> = SignalKind.all.filter(
  signal => signal.can_be_received
    and not stop_requests.has(signal)
    and signal is not :winch | :chld | :cont | :tstp
)

fn main() -> u8 {
  options = cli.read<Options>("examiner") catch e { return cli.report(e) }
  ((code, other), request) = sockets.until_signal(stop_requests, 10s, () => {
    sockets.receive_signals(other_fatal_signals, signals => {
      tasks.race(() => run(options), () => signals.next())
    })
  })

  if (request else other) is some(signal) { Signals.exit_with_signal(signal) }
  code
}

fn run(options: Options) -> u8 {
  examine(options) catch e {
    if tasks.is_canceled() { return io.report(2, "examiner: interrupted") }
    message = match e {
      Trouble(trouble) => trouble.message
      io.Error(error) => "{error}"
      exercise.Invalid(invalid) => "{options.exercise}: {invalid}"
      schedule.BadStep(step) => "--replay: {story.quote(step.word)} isn't a step of this exercise"
    }

    io.report(2, "examiner: {system.unquoted_line(message)}")
  }
}

spec fn was_found(finding: search.Finding) -> Bool {
  (any search.explore(_) returned found { identical(found, finding) })
    or any search.replay(_, _) returned found { identical(found, finding) }
}

fn examine(options: Options) -> u8 {
  // What's printed, and the exit code, are those of the search's own finding.
  claim search.explore.calls.size + search.replay.calls.size <= 1
  claim before report.write(finding, _) { was_found(finding) }
  claim if succeeds {
    last report.write(finding, _) returned text
      and io.printed() == text.bytes
      and result == report.exit_code(finding)
  }

  setup = prepare(options)
  finding = with Trials = setup {
    match options.replay {
      some(steps) => search.replay(setup.exercise, schedule.parse(steps, setup.exercise.copies))
      none => search.explore(setup.exercise)
    }
  }

  io.write_stdout(report.write(finding, setup.exercise))
  report.exit_code(finding)
}

// The copies run in a scratch folder, so paths are made absolute.
fn prepare(options: Options) -> Setup {
  deadline = Clock.monotonic() + (options.time_limit else forever)
  var parsed = exercise.parse(io.read_text(options.exercise.path()))
  if options.schedules is some(limit) { parsed.max_schedules = limit }

  var words = List<Text>()
  if options.interpreter is some(interpreter) { words.push(from_anywhere(interpreter.text())) }
  words.push(io.real_path(options.program.path()))
  Setup {
    exercise: parsed,
    exercise_folder: io.real_path(options.exercise.path()).cut_last('/').0,
    words: words + options.arguments,
    deadline,
  }
}

// This resolves no link, since Python finds its virtual environment by the name that it's run by.
fn from_anywhere(command: Str) -> Text {
  is_relative = command.contains("/") and not command.starts_with("/")
  if is_relative { "{io.real_path(".")}/{command}" } else { command }
}
