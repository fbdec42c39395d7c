// One real copy of the student's program.
import exec
import net
import tasks
import unix
import ./procfs
import ./schedule { CopyId, letter }
import ./stage { Standing }
import ./status { Event }
import ./trouble { Trouble, interrupted }

// A copy announces on this descriptor, and reads its permission from the next. A plain shell can
// name only those up to 9, and students use 3 and 9 for their own locks.
const announce_descriptor = 7

// The most that a pipe takes in one piece.
const max_announcement_bytes = 4096
const kept_output_bytes = 1024

// Linux has no event for a process that blocks on a lock, so it's polled for.
const poll_interval = 2ms

// Dropping a Running kills the copy and all that it started.
pub type Running {
  name: Text,
  child: exec.Child,
  announcements: Pipe,
  permissions: Pipe,
  output: Pipe,
  heard: List<u8> = [],
  pub readonly printed: List<u8> = [],
  is_at_checkpoint: Bool = false,
  pub readonly is_frozen: Bool = false,
  ending: Event? = none,
  watch: Watch = Watch {},
}

// A copy's waits for locks since its latest turn began. One that keeps timing out and trying again
// may be found in a wait or between two, by chance, and then a run wouldn't repeat. So it's called
// restless, and counts as silent, if it begins a further wait once half of the turn is over.
type Watch {
  halfway: MonotonicTime? = none,
  latest: procfs.LockWait? = none,
  is_restless: Bool = false,
}

fn Watch.note(edit self, wait: procfs.LockWait, now: MonotonicTime) {
  is_further = @latest is some(earlier) and earlier != wait
  if is_further and @halfway is some(halfway) and now >= halfway { @is_restless = true }
  @latest = wait
}

fn Watch.steadied(self, event: Event) -> Event {
  if event is :blocked(_) and @is_restless { :silent } else { event }
}

pub spec fn Running.standing(self) -> Standing {
  if @is_at_checkpoint { :held } else if @ending is some(event) { :ended(event) } else { :loose }
}

// Both ends stay open here, so a pipe never ends or breaks, whatever the copy closes.
type Pipe { reader: net.Conn, writer: net.Conn }

fn Pipe.new() -> Pipe {
  match take Exec.pipe() {
    :ok(reader, writer) => Pipe { reader, writer }
    :failed(reason) => fail Trouble { message: "can't make a pipe: {reason}" }
  }
}

// Doesn't wait.
fn Pipe.read_into(self, edit bytes: List<u8>) {
  pipe_capacity = 65536
  bytes.reserve(pipe_capacity)
  :ok(_) = Net.read_some(@reader, edit bytes, pipe_capacity) else panic("both ends are open")
}

pub fn Running.start(words: [Text], folder: Path, who: CopyId) -> Running {
  (announcements, permissions, output) = (Pipe(), Pipe(), Pipe())
  options = exec.Start {
    output: :conn(output.writer.id()),
    error: :same_as_output,
    extra_fds: [announcements.writer.id(), permissions.reader.id()],
    first_extra_fd: announce_descriptor,
    folder,
    env: [exec.Variable { name: "EXAMINER_COPY", value: letter(who) }],
    group: :tree(0s),
  }

  match exec.start(exec.any_program(words[0], words[1..]), options) {
    :started(child) => Running {
      name: "copy {letter(who)}",
      child,
      announcements,
      permissions,
      output,
    }
    :not_runnable | :failed(:denied) => fail Trouble {
      message: "can't run {words[0]}: make it executable with a #! line, or name its interpreter by --with",
    }
    :failed(reason) => fail Trouble { message: "can't run {words[0]}: {reason}" }
  }
}

pub fn Running.resume(edit self) {
  if @is_frozen and @ending is none { @signal_all(:cont) }
  @is_frozen = false
  if not @is_at_checkpoint or @dropout() is not none { return }
  if @ending is not none or not @heard.is_empty() {
    fail Trouble { message: "{@name} went past a checkpoint without waiting for permission" }
  }

  :sent = Net.write(@permissions.writer, "\n") else fail interrupted()
  @is_at_checkpoint = false
}

// See `Stage.dropout`. A copy that exits with 0 has most likely not waited at all.
pub fn Running.dropout(edit self) -> Event? {
  @listen()
  ending = try @ending
  if ending is not :exited(_) | :signaled(_) or ending is :exited(0) or not @heard.is_empty() {
    return none
  }

  @is_at_checkpoint = false
  ending
}

// See `Stage.advance`.
pub fn Running.await_event(edit self, limit: Duration, contested: [Int]) -> Event {
  deadline = Clock.monotonic() + limit
  @watch = Watch { halfway: deadline - limit / 2 }
  loop {
    is_late = Clock.monotonic() >= deadline
    event = @observe()
    match event {
      :checkpoint(_) => {
        @heard.remove_range(0, @heard.find_or_end('\n') + 1)
        @is_at_checkpoint = true
        return event
      }
      :exited(_) | :signaled(_) => return event
      :blocked(inode) if contested.has(inode) => return event
      :blocked(_) | :silent => if is_late { return @watch.steadied(event) }
    }

    await_news(@news_sources())
  }
}

pub fn Running.news_sources(self) -> List<exec.Awaited> {
  if @ending is not none { return [] }
  [:child(@child.id()), :readable(@announcements.reader.id()), :readable(@output.reader.id())]
}

// See `Stage.await_news`.
pub fn await_news(sources: [exec.Awaited]) {
  _ = tasks.limit_waits(poll_interval, () => Exec.wait_for_any(sources))
  if not tasks.yield_now() { fail interrupted() }
}

pub fn Running.peek(edit self) -> Event {
  event = @observe()
  @watch.steadied(event)
}

fn Running.observe(edit self) -> Event {
  @listen()
  (line, rest) = @heard.cut('\n')
  if line.size >= max_announcement_bytes {
    fail Trouble {
      message: "{@name} announced a checkpoint of {max_announcement_bytes} bytes or more",
    }
  }

  if rest is not none { return :checkpoint(line.trim().utf8_lossy()) }
  if @ending is some(event) { return event }
  wait = procfs.lock_wait(Exec.pid(@child)) else return :silent
  @watch.note(wait, Clock.monotonic())
  :blocked(wait.inode)
}

fn Running.listen(edit self) {
  // The ending comes first, so that all that was written before it is read.
  if @ending is none and Exec.has_ended(@child) { @await_end() }
  @announcements.read_into(edit @heard)
  @output.read_into(edit @printed)
  @printed = copy @printed.last_items(kept_output_bytes)
}

fn Running.await_end(edit self) {
  // Helpers are meant to die with the copy. Unless it is asked, the runtime warns that they did.
  _ = exec.wait_and_kill_leftovers(@child)
  @ending = match exec.wait_for_end(@child) {
    :exited(code) => :exited(code)
    :killed(number) => :signaled(number)
    :timed_out => fail interrupted()
    :gone => panic("a copy's ending is collected once")
  }
}

// Returns once the copy and all that it started are gone, and so are their kernel locks.
pub fn Running.kill(edit self) {
  // None of its processes can react to another's death, since all were seen to have stopped.
  claim before Running.signal_all(_, signal) {
    if signal is :kill {
      last procfs.threads_below returned threads and not threads.any(thread => thread.can_act())
    }
  }

  @is_at_checkpoint = false
  if @ending is not none { return }
  @freeze()
  @signal_all(:kill)
  @await_end()
}

// Doesn't wait. All that the copy started dies with it, and dropping it waits for that.
pub fn Running.abandon(self) {
  if @ending is none { _ = Exec.signal(@child, :kill, true) }
}

// SIGSTOP takes a process out of a lock's queue, and SIGCONT has it ask for the lock again.
pub fn Running.freeze(edit self) {
  if @ending is not none { return }
  @is_frozen = true
  loop {
    @signal_all(:stop)
    if not procfs.threads_below(Exec.pid(@child)).any(thread => thread.can_act()) { return }
    if tasks.sleep(200us) is not :woke { fail interrupted() }
  }
}

fn Running.signal_all(self, signal: unix.SignalKind) {
  // Once a copy's ending is collected, its process id may be another's.
  proved require @ending is none

  if Exec.signal(@child, signal, true) is :failed(reason) and reason is not :missing {
    fail Trouble { message: "can't signal {@name}: {reason}" }
  }

  // Some helpers, such as timeout(1), start a process group of their own.
  leader = Exec.pid(@child)
  for thread in procfs.threads_below(leader) {
    if thread.group == leader or thread.id != thread.pid { continue }
    if ProcessControl.signal_exact(thread.pid, thread.start_time, signal) is :failed(reason)
        and reason is not :missing {
      fail Trouble { message: "can't signal a process that {@name} started: {reason}" }
    }
  }
}

pub fn Running.held_locks(self) -> List<procfs.HeldLock> {
  if @ending is none { procfs.held_locks(Exec.pid(@child)) } else { [] }
}
