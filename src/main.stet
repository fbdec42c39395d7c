import cli
import io
import system
import ./bench { Setup }
import ./exercise
import ./schedule
import ./story
import ./trial { Plan, Trouble }

// Runs copies of PROGRAM in many orders, and checks the promises in the file EXERCISE.
data Options {
  interpreter: cli.Setting?,  // run PROGRAM with this, such as python3
  replay: Text,               // run just this schedule, such as "A B kill-A B"
  exercise: cli.File,
  program: cli.File,
  arguments: List<Text>,
}

Options is cli.Cli {
  interpreter as "--with INTERPRETER",
  replay as "--replay SCHEDULE",
  exercise as "EXERCISE",
  program as "PROGRAM",
  arguments as "ARGUMENT"
}

fn main() -> u8 {
  options = cli.read<Options>("examiner") catch e { return cli.report(e) }
  examine(options) catch e {
    message = match e {
      Trouble(trouble) => trouble.message
      io.Error(error) => "{error}"
      exercise.Invalid(invalid) => "{options.exercise}: {invalid}"
      schedule.BadStep(step) => "--replay: {story.quote(step.word)} isn't a step of this exercise"
    }

    io.report(2, "examiner: {system.unquoted_line(message)}")
  }
}

fn examine(options: Options) -> u8 {
  setup = prepare(options)
  steps = schedule.parse(options.replay, setup.exercise.copies)
  io.write_stdout(story.tell(setup.play_fresh(Plan { cast: setup.exercise.everyone(), steps })))
  0
}

fn prepare(options: Options) -> Setup {
  var words = List<Text>()
  if options.interpreter is some(interpreter) {
    // A link isn't resolved here, since Python finds its virtual environment by that name.
    name = interpreter.text()
    words.push(
      if name.contains("/") and not name.starts_with("/") {
        "{io.real_path(".")}/{name}"
      } else {
        name
      }
    )
  }

  words.push(io.real_path(options.program.path()))
  Setup {
    exercise: exercise.parse(io.read_text(options.exercise.path())),
    exercise_folder: io.real_path(options.exercise.path()).cut_last('/').0,
    words: words + options.arguments,
  }
}
