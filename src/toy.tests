// A toy machine, whose copies run a list of operations on a counter and two kinds of lock.
import tasks
import ./exercise { Exercise }
import ./judge { Tally }
import ./run { Plan, Run }
import ./scene { Lock, Scene }
import ./schedule { CopyId, Step }
import ./search { Finding }
import ./stage { Stage, Standing }
import ./status { Event }
import ./trial
import ./trials { Trials }

pub type LockId = Int where 0 <= it <= 1

pub type NoteStyle =
  | rewritten
  | piled_up
  | rotated     // Each note replaces the last, under a new name.
  | flickering  // It's there at every other look.

pub type WhichLock =
  | fixed(LockId)
  | crossed(LockId)  // Every other copy has the two locks the other way around.

// What a copy does each time that it finds the lock folder taken.
pub type Retrying =
  | silent
  | announced  // It reaches a checkpoint.
  | noted      // It adds to a log, and then reaches a checkpoint. It never loses patience.

pub type Condition =
  | in_copy(CopyId)
  | counter_is(Int)
  | folder_taken
  | folder_free
  | lock_free(WhichLock)

pub type Op =
  | checkpoint(Text)
  | read
  | write
  | flock(WhichLock)
  | unlock_all
  | mkdir(Retrying)
  | rmdir
  | exit(code: Int)
  | sleep(Duration)
  | back_off(Duration)   // Each copy sleeps for a different time, or they'd retry in step forever.
  | set_alarm(Duration)  // If it's held once that time is up, it gives up in another's turn.
  | log_forever
  // It never gets on. Each look finds it waiting for the next of these crossed locks, or just
  // asleep.
  | waver(List<LockId?>)
  | keep_notes(NoteStyle)  // From here on, it writes a note at each look while it wavers.
  | follow(leader: CopyId)  // The others wait here until the leader has come by.
  | lose_patience  // From here on, a wait for a lock times out, and the copy carries on without it.
  | go_back(ops: Size)
  | skip(ops: Size)
  | when(Condition, Op)

data Process {
  at: Size = 0,
  value: Int = 0,
  standing: Standing = :loose,
  wakes_at: MonotonicTime? = none,
  is_left_running: Bool = false,
  // A copy that's released runs whenever it's looked at, until it has something to show.
  is_released: Bool = false,
  pending: Event? = none,
  is_impatient: Bool = false,
  tries: Int = 0,
  looks: Size = 0,
  note_style: NoteStyle? = none,
  alarm: MonotonicTime? = none,
}

// An impatient copy waits this long for a flock, and tries this often to make the folder.
const flock_timeout = 2s
const max_tries = 30

// Copies that run together take this long from one checkpoint to the next.
const tick = 50ms

pub const give_up_code = 75

type Processes = List<Process> where it.size == 26

pub type Toy {
  program: List<Op>,
  processes: Processes = List.filled(26, Process {}),
  counter: Int = 0,
  log_lines: Int = 0,
  holders: [CopyId?; 2] = [none, none],
  has_lock_folder: Bool = false,
  pub readonly alarms_rung: Int = 0,
}

pub fn Toy.new(program: [Op]) -> Toy { Toy { program } }

fn Toy.unlock_all(edit self, who: CopyId) {
  for edit holder in @holders {
    if holder == who { holder = none }
  }
}

fn WhichLock.id(self, who: CopyId) -> LockId {
  match self {
    :fixed(lock) => lock
    :crossed(lock) => (lock + who) % 2
  }
}

fn Toy.meets(self, who: CopyId, condition: Condition) -> Bool {
  match condition {
    :in_copy(only) => who == only
    :counter_is(number) => @counter == number
    :folder_taken => @has_lock_folder
    :folder_free => not @has_lock_folder
    :lock_free(lock) => @holders[lock.id(who)] is none
  }
}

// What the copy does next. That's never a `when`, and it's none at the end of the program.
fn Toy.next_op(self, who: CopyId) -> Op? {
  var op = copy try @program.get(@processes[who].at)
  while op is :when(condition, inner) {
    op = if @meets(who, condition) { inner } else { :skip(0) }
  }

  op
}

fn Toy.sleeps_past(edit self, who: CopyId, length: Duration, deadline: MonotonicTime) -> Bool {
  wakes_at = @processes[who].wakes_at.take() else (Clock.monotonic() + length)
  if wakes_at > deadline { @processes[who].wakes_at = wakes_at }
  wakes_at > deadline
}

fn Toy.run(edit self, who: CopyId, deadline: MonotonicTime) -> Event {
  while @next_op(who) is some(op) {
    match op {
      :checkpoint(name) => {
        @processes[who].at += 1
        return :checkpoint(name)
      }
      :read => @processes[who].value = @counter
      :write => @counter = @processes[who].value + 1
      :flock(which) => {
        lock = which.id(who)
        if @holders[lock] is some(holder) and holder != who {
          times_out = @processes[who].is_impatient and Clock.monotonic() + flock_timeout <= deadline
          if not times_out { return :blocked(lock) }
        } else {
          @holders[lock] = who
        }
      }
      :unlock_all => @unlock_all(who)
      :mkdir(:noted) if @has_lock_folder => {
        @log_lines += 1
        return :checkpoint("busy")
      }
      :mkdir(retrying) if @has_lock_folder => {
        @processes[who].tries += 1
        if not @processes[who].is_impatient or @processes[who].tries < max_tries {
          return if retrying is :announced { :checkpoint("busy") } else { :silent }
        }
      }
      :mkdir(_) => @has_lock_folder = true
      :rmdir => @has_lock_folder = false
      :exit(code) => {
        @unlock_all(who)
        return :exited(code)
      }
      :follow(leader) => if who != leader and @processes[leader].at <= @processes[who].at {
        return :checkpoint("following")
      }
      :lose_patience => @processes[who].is_impatient = true
      :go_back(ops) => {
        @processes[who].at -= ops
        continue
      }
      :skip(ops) => @processes[who].at += ops
      :set_alarm(length) => @processes[who].alarm = Clock.monotonic() + length
      :log_forever => return :silent
      :keep_notes(style) => @processes[who].note_style = style
      :waver(waits) => {
        @processes[who].looks += 1
        some(lock) = waits[@processes[who].looks % waits.size] else return :silent
        return :blocked(WhichLock.crossed(lock).id(who))
      }
      :sleep(length) => if @sleeps_past(who, length, deadline) { return :silent }
      :back_off(length) => if @sleeps_past(who, length + tick * who, deadline) { return :silent }
      :when(_, _) => panic("`next_op` has decided that")
    }

    @processes[who].at += 1
  }

  @unlock_all(who)
  :exited(0)
}

fn Toy.ring_alarms_of_all_but(edit self, who: CopyId) {
  for other in 0..@processes.size {
    if other == who or @processes[other].standing is not :held { continue }
    if @processes[other].alarm is some(time) and time <= Clock.monotonic() {
      @processes[other].alarm = none
      @processes[other].pending = :exited(give_up_code)
      @unlock_all(other)
      @alarms_rung += 1
    }
  }
}

// Whether a copy that isn't having a turn may have moved since it was last looked at.
fn Toy.runs_unwatched(self, who: CopyId) -> Bool {
  process = @processes[who]
  process.is_released
    or (process.is_left_running and process.wakes_at is not none)
    or @next_op(who) is some(:waver(_))
}

fn Process.note_numbers(self) -> List<Int> {
  match @note_style else return [] {
    :rewritten => [0]
    :piled_up => List.filled_by(@looks, at => at)
    :rotated => [@looks]
    :flickering => List.filled(@looks % 2, 0)
  }
}

fn Toy.has_stopped_all_but(self, who: CopyId) -> Bool {
  every other, process in @processes { other == who or not process.is_left_running }
}

pub fn Toy.has_stopped_all(self) -> Bool { not @processes.any(process => process.is_left_running) }

pub Toy is Stage {
  spec fn standing(self, who: CopyId) -> Standing { @processes[who].standing }

  fn advance(edit self, who: CopyId, limit: Duration, _contested: [Int]) -> Event {
    expect @has_stopped_all_but(who)
    @advance_in_company(who, limit)
  }

  fn advance_in_company(edit self, who: CopyId, limit: Duration) -> Event {
    @ring_alarms_of_all_but(who)
    event = @processes[who].pending.take() else @run(who, Clock.monotonic() + limit)
    if limit > 0s { _ = tasks.sleep(1s) }
    @processes[who].is_released = false
    @processes[who].is_left_running = event is :blocked(_) | :silent
    for other in 0..@processes.size {
      if @processes[other].is_left_running and @next_op(other) is some(:log_forever) {
        @log_lines += 1
      }
    }

    @processes[who].standing = match event {
      :checkpoint(_) => :held
      :exited(_) | :signaled(_) => :ended(event)
      :blocked(_) | :silent => :loose
    }

    event
  }

  fn release(edit self, who: CopyId) {
    edit process = @processes[who]
    process.standing = :loose
    process.is_left_running = true
    process.is_released = true
  }

  fn await_news(self) { _ = tasks.sleep(tick) }

  fn freeze(edit self, who: CopyId) {
    @processes[who].is_left_running = false
    @processes[who].is_released = false
  }

  fn peek(edit self, who: CopyId) -> Event {
    if @processes[who].pending is some(event) { return event }
    if @runs_unwatched(who) {
      event = @run(who, Clock.monotonic())
      if event is not :blocked(_) | :silent { @processes[who].pending = event }
      return event
    }

    if @next_op(who) is some(:flock(lock)) { :blocked(lock.id(who)) } else { :silent }
  }

  fn dropout(edit self, who: CopyId) -> Event? {
    ending = try @processes[who].pending
    @processes[who].standing = :ended(ending)
    ending
  }

  fn kill(edit self, who: CopyId) {
    expect @processes[who].standing is :held and @has_stopped_all_but(who)
    @processes[who].standing = :ended(:signaled(9))
    @unlock_all(who)
  }

  fn abandon(self) { panic("a toy has no troubles") }

  fn look(self) -> Scene {
    var seen = Scene {}
    seen.files["counter"] = :whole("{@counter}\n".into_bytes())
    if @log_lines > 0 { seen.files["log"] = :whole("{@log_lines}".into_bytes()) }
    if @has_lock_folder { seen.files["lock"] = :folder }
    for who, process in @processes {
      for number in process.note_numbers() {
        seen.files["note {who} {number}"] = :whole("{process.looks}".into_bytes())
      }
    }

    for inode, held in @holders {
      if held is some(holder) { seen.locks.push(Lock { holder, inode, name: "lock{inode}" }) }
    }

    seen
  }

  fn output(self, _who: CopyId) -> Text { "" }

  fn check(self, command: Str, _ended: Tally) -> Text? {
    if command == "false" { "no" } else { none }
  }
}

pub const counting = Exercise { promises: [:count("counter", 0, 1)] }
pub const with_a_kill = Exercise { ..counting, max_kills: 1 }
pub const three_copies = Exercise { ..counting, copies: 3 }
pub const increment: List<Op> = [:read, :checkpoint("read"), :write]

pub fn Toy.play(edit self, exercise: Exercise, steps: Str, is_draft: Bool = false) -> Run {
  plan = Plan { cast: exercise.everyone(), steps: schedule.parse(steps, exercise.copies), is_draft }
  trial.play(edit self, exercise, plan)
}

pub fn play(program: [Op], exercise: Exercise, steps: Str, is_draft: Bool = false) -> Run {
  var machine = Toy(program)
  machine.play(exercise, steps, is_draft)
}

// A test that takes a list of these is given any schedule for three copies.
pub type OneOfThree = Int where 0 <= it < 3
pub data DrawnStep { who: OneOfThree, action: schedule.Action }

pub fn spelled(steps: [DrawnStep]) -> Text {
  schedule.format(steps.map(step => Step { who: step.who, action: step.action }))
}

// It allows long waits, so that drawn steps of that kind aren't all passed over.
pub const for_drawn_steps = Exercise { ..three_copies, max_long_waits: 3 }

// The runs whose numbers are in `odd_runs`, counting from 1, use `odd_program` instead. Time is up
// once `runs_in_time` have been made.
pub data ToyTrials {
  program: List<Op>,
  exercise: Exercise = counting,
  odd_runs: List<Int> = [],
  odd_program: List<Op> = [],
  runs_in_time: Int? = none,
  plans: List<Plan> = [],
  runs: List<Run> = [],
}

pub ToyTrials is Trials {
  fn run(edit self, plan: Plan) -> Trials.run {
    if @runs_in_time == @runs.size { return :out_of_time }
    var machine = Toy(if @odd_runs.has(@runs.size + 1) { @odd_program } else { @program })
    run = trial.play(edit machine, @exercise, plan) catch _ { panic("a toy has no troubles") }
    @plans.push(plan)
    @runs.push(run)
    :ran(run)
  }
}

// Searches by this machine's own exercise.
pub fn ToyTrials.explore(edit self) -> Finding {
  exercise = copy @exercise
  with Trials = edit self { search.explore(exercise) }
}

// What a search finds, if time is up after so many runs.
pub fn explored(machine: ToyTrials, runs_in_time: Int? = none) -> Finding {
  var provider = ToyTrials { ..machine, runs_in_time }
  provider.explore()
}
