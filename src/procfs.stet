// Asks Linux what a copy's processes are doing, and which locks they hold.
//
// It doesn't read /proc/locks, which names the process that took each lock. After `flock 9` in a
// shell script that process has exited, and a lock on an open file description names none.
import io
import unix

pub data Thread { pid: Int, id: Int, state: u8, group: Int, start_time: Int }

// `naps` counts the times that the thread has gone to sleep, so no two waits are equal.
pub data LockWait { inode: Int, thread: Int, naps: Int? }
pub data HeldLock { inode: Int, is_shared: Bool, range: Text }

// The threads of a process and of all its descendants.
pub fn threads_below(root: Int) -> List<Thread> {
  var threads = List<Thread>(), pending: List<Int> = [root]
  while pending.pop() is some(pid) {
    names = io.list_names("/proc/{pid}/task") catch e {
      if is_out_of_sight(e) { continue }
      fail e
    }

    for id in names.filter_map(name => name.to_int()) {
      if parse_stat(pid, id, read("/proc/{pid}/task/{id}/stat")) is some(thread) {
        threads.push(thread)
      }

      pending += read("/proc/{pid}/task/{id}/children").words().filter_map(word => word.to_int())
    }
  }

  threads
}

pub fn Thread.is_asleep(self) -> Bool { @state == 'S' }

// A thread in any other state can't act before it handles a SIGSTOP.
pub fn Thread.can_act(self) -> Bool { @state is 'R' | 'S' }

// The wait for a lock that the process, or a descendant, is in.
pub fn lock_wait(root: Int) -> LockWait? {
  :ok(machine) = unix.Process.uname(:machine) else return none
  for thread in threads_below(root) {
    if not thread.is_asleep() { continue }
    call = read("/proc/{thread.pid}/task/{thread.id}/syscall")
    descriptor = awaited_descriptor(machine, call) else continue
    return LockWait {
      inode: try parse_field(read("/proc/{thread.pid}/fdinfo/{descriptor}"), "ino:"),
      thread: thread.id,
      naps: parse_field(
        read("/proc/{thread.pid}/task/{thread.id}/status"),
        "voluntary_ctxt_switches:",
      ),
    }
  }

  none
}

pub fn held_locks(root: Int) -> List<HeldLock> {
  var locks = List<HeldLock>()
  for thread in threads_below(root) {
    if thread.id != thread.pid { continue }
    descriptors = io.list_names("/proc/{thread.pid}/fdinfo") catch e {
      if is_out_of_sight(e) { continue }
      fail e
    }

    for descriptor in descriptors {
      for line in read("/proc/{thread.pid}/fdinfo/{descriptor}").lines() {
        if parse_lock(line) is some(lock) { locks.push_unique(lock) }
      }
    }
  }

  locks
}

// Returns "" for a process that's out of sight.
fn read(path: Path) -> Text {
  bytes = io.read(path) catch e {
    if is_out_of_sight(e) { return "" }
    fail e
  }

  bytes.utf8_lossy()
}

// A process can end at any moment, which gives ENOENT or ESRCH (`other`), and the system may hide
// one. A hidden wait is then treated as silence, which is slower but never called a deadlock.
fn is_out_of_sight(e: io.Error) -> Bool { e.reason is :missing | :other | :changed | :denied }

fn parse_stat(pid: Int, id: Int, stat: Str) -> Thread? {
  // The program's name comes in parentheses, and can hold anything.
  fields = (try stat.cut_last(')').1).words().list()
  if fields.size < 20 { return none }
  Thread {
    pid,
    id,
    state: fields[0][0],
    group: try fields[2].to_int(),
    start_time: try fields[19].to_int(),
  }
}

type Call = flock | fcntl | other

table system_call(machine: Str, number: Int) -> Call {
  "x86_64"  | 73 => :flock
  "x86_64"  | 72 => :fcntl
  "aarch64" | 32 => :flock
  "aarch64" | 25 => :fcntl
  _         | _  => :other
}

const set_lock_and_wait = "0x7"               // F_SETLKW
const set_description_lock_and_wait = "0x26"  // F_OFD_SETLKW

// `call` has a system call's number, and then its arguments in hex.
fn awaited_descriptor(machine: Str, call: Str) -> Int? {
  words = call.words().list()
  [number, descriptor, command, ..] = words else return none
  is_lock_wait = match system_call(machine, try number.to_int()) {
    :flock => true
    :fcntl => command == set_lock_and_wait or command == set_description_lock_and_wait
    :other => false
  }

  if is_lock_wait { Int.of(try descriptor.trim_prefix("0x").parse_digits(16)) } else { none }
}

fn parse_field(text: Str, label: Str) -> Int? {
  for line in text.lines() {
    if line.strip_prefix(label) is some(number) { return number.trim().to_int() }
  }

  none
}

fn parse_lock(line: Str) -> HeldLock? {
  words = line.words().list()
  ["lock:", _, _, _, mode, _, file, first, last] = words else return none
  HeldLock {
    inode: try (try file.cut_last(':').1).to_int(),
    is_shared: mode == "READ",
    range: if first == "0" and last == "EOF" { "" } else { "{first}-{last}" },
  }
}
