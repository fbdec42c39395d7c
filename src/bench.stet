// The real stage: processes in a scratch folder.
import exec
import file_details
import io
import tasks
import ./exercise { Exercise }
import ./judge { Tally }
import ./process { Running }
import ./run { Plan, Run }
import ./scene { Lock, Scene }
import ./schedule { CopyId }
import ./stage { Stage, Standing }
import ./status { Event }
import ./survey
import ./trial
import ./trials { OutOfTime, Trials }
import ./trouble { Trouble }

// `words` is the student's command. Its program, like `exercise_folder`, works from any folder.
pub data Setup {
  exercise: Exercise,
  exercise_folder: Text,
  words: List<Text>,
  deadline: MonotonicTime,
}

pub Setup is Trials {
  fn run(self, plan: Plan) -> Trials.run {
    // Each answer is that of a run that was played for it, by this exercise's rules.
    claim if result is :ran(answer) {
      trial.play.calls.size == 1
        and last trial.play<Bench>(_, rules, played) returned run
        and identical(rules, @exercise)
        and played == plan
        and identical(run, answer)
    }

    // Time is said to be up only once the clock has shown that.
    claim if result is :out_of_time {
      any Clock.monotonic() returned now { now >= @deadline }
    }

    run = with_scratch_folder(folder => @play_in_time(folder, plan)) catch e {
      return match e {
        OutOfTime(_) => :out_of_time
        Trouble(trouble) => :trouble(trouble)
        io.Error(error) => :trouble(Trouble { message: "{error}" })
      }
    }

    :ran(run)
  }
}

fn with_scratch_folder(play: fn(Path) -> Run fails OutOfTime | Trouble | io.Error) -> Run {
  io.with_temp_folder(folder => {
    run = play(folder) catch e {
      as_cleanup(() => open_up(folder))
      fail e
    }

    as_cleanup(() => open_up(folder))
    run
  })
}

const max_levels_to_remove = 20

// A folder that a copy made with no permissions couldn't be removed otherwise. Removal takes time
// by the square of the depth, so deep folders are also moved to the top.
fn open_up(path: Path) {
  file_details.chmod(path, 0o700)
  top = io.Folder.open_to_edit(path)
  var pending: List<Text> = [""], number = 0
  while pending.pop() is some(start) {
    _ = top.walk(start, enter: below => {
      name = "{start}/{below}".trim_prefix("/")
      file_details.set_metadata(top, name, mode: 0o700)
      if below.split('/').count() < max_levels_to_remove { return true }

      while top.exists("{number}") { number += 1 }
      top.rename_new(name, "{number}", durable: false)
      pending.push("{number}")
      false
    })
  }
}

// The deadline is set inside the scratch folder's life, so that it doesn't cut its removal short.
// Any read may have been interrupted once it has passed, so nothing that comes later is believed.
fn Setup.play_in_time(self, folder: Path, plan: Plan) -> Run {
  claim if fails OutOfTime(_) {
    any Clock.monotonic() returned now { now >= @deadline }
  }

  if @is_late() { fail OutOfTime {} }
  run = tasks.limit_waits(@deadline - Clock.monotonic(), () => @play_in(folder, plan)) catch e {
    if @is_late() { fail OutOfTime {} }
    fail e
  }

  if @is_late() { fail OutOfTime {} }
  run
}

fn Setup.is_late(self) -> Bool { Clock.monotonic() >= @deadline }

// Whatever is still running is killed as this returns.
fn Setup.play_in(self, folder: Path, plan: Plan) -> Run {
  for name, contents in @exercise.files { io.save("{folder}/{name}", contents, durable: false) }
  var stage = Bench { setup: self, folder }
  trial.play(edit stage, @exercise, plan)
}

type Bench { setup: read Setup, folder: Path, copies: Map<CopyId, Running> = Map() }

fn Bench.started(self, who: CopyId) -> edit Running {
  @copies.get(who) else panic("a copy's first turn starts it")
}

Bench is Stage {
  spec fn standing(self, who: CopyId) -> Standing {
    if @copies.get(who) is some(running) { running.standing() } else { :loose }
  }

  fn advance(edit self, who: CopyId, limit: Duration, contested: [Int]) -> Event {
    if not @copies.has(who) { @copies[who] = Running.start(@setup.words, @folder, who) }
    @started(who).resume()
    @started(who).await_event(limit, contested)
  }

  fn advance_in_company(edit self, who: CopyId, limit: Duration) -> Event {
    @advance(who, limit, [])
  }

  fn release(edit self, who: CopyId) { @started(who).resume() }

  fn await_news(self) {
    var sources = List<exec.Awaited>()
    for _, running in @copies { sources += running.news_sources() }
    process.await_news(sources)
  }

  fn freeze(edit self, who: CopyId) {
    if not @started(who).is_frozen { @started(who).freeze() }
  }

  fn peek(edit self, who: CopyId) -> Event { @started(who).peek() }

  fn dropout(edit self, who: CopyId) -> Event? { @started(who).dropout() }

  fn kill(edit self, who: CopyId) { @started(who).kill() }

  fn abandon(self) {
    for _, running in @copies { running.abandon() }
  }

  fn look(self) -> Scene {
    found = survey.of(@folder)
    var locks = List<Lock>()
    for holder, running in @copies {
      for held in running.held_locks() {
        name = found.names_by_inode.get(held.inode)
        locks.push(Lock {
          holder,
          inode: held.inode,
          name,
          is_shared: held.is_shared,
          range: held.range,
        })
      }
    }

    Scene { files: found.files, locks }
  }

  fn output(self, who: CopyId) -> Text { @started(who).printed.utf8_lossy() }

  fn check(self, command: Str, ended: Tally) -> Text? {
    options = exec.Start {
      error: :same_as_output,
      folder: @folder,
      env: [
        exec.Variable { name: "FINISHED", value: "{ended.finished}" },
        exec.Variable { name: "KILLED", value: "{ended.killed}" },
        exec.Variable { name: "EXERCISE_FOLDER", value: @setup.exercise_folder },
      ],
      group: :tree(0s),
    }

    ran = @run_shell(["-c", command], options)
    if ran.status is :exited(0) { return none }

    // It isn't the student's fault if the shell can't run the command, or can't even parse it.
    printed = ran.unchecked_output.utf8_lossy()
    if ran.status is :exited(126 | 127)
        or @run_shell(["-n", "-c", command], options).status is not :exited(0) {
      fail Trouble { message: "the exercise's check can't run: {printed.trim()}" }
    }

    printed
  }
}

fn Bench.run_shell(self, arguments: [Text], options: exec.Start) -> exec.RunResult {
  timeout = @setup.exercise.timeout

  // A check that times out has a second between SIGTERM and SIGKILL, but none past the time limit.
  stop = exec.StopOptions { grace: (tasks.deadline_left() - timeout).clamp(0s, 1s) }
  exec.run(exec.any_program("sh", arguments), options, timeout, stop: stop) catch e {
    fail Trouble { message: "the exercise's check didn't finish: {e}" }
  }
}
