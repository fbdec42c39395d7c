// What one copy has done, and where that leaves it.

// What a copy did with its turn.
pub type Event =
  | checkpoint(Text)
  | blocked(inode: Int)
  | silent
  | exited(code: Int)
  | signaled(number: Int)

pub type Wait =
  | lock(inode: Int)            // It's asleep in flock or fcntl.
  | circling(checkpoint: Text)  // It came back to a checkpoint with nothing changed.
  | silent                      // It reached no checkpoint in time.

pub type Retry = due | last_chance | spent

pub type Status =
  | absent  // A shortened schedule does without this copy.
  | unstarted
  | paused(checkpoint: Text)
  | waiting(Wait, Retry)
  | finished
  | gave_up
  | killed
  | exited(code: Int)
  | signaled(number: Int)

// The checkpoint at which the copy is waiting for permission.
pub fn Status.checkpoint(self) -> Str? {
  claim if self is :paused(name) | :waiting(:circling(name), _) {
    result == name
  } else {
    result is none
  }

  match self {
    :paused(name) | :waiting(:circling(name), _) => name
    else => none
  }
}

// Whether a status says what the copy did.
pub spec fn Status.tells(self, event: Event, give_up_code: u8?) -> Bool {
  match event {
    :checkpoint(name) => self is :paused(at) | :waiting(:circling(at), _) and at == name
    :blocked(inode) => self is :waiting(:lock(wanted), _) and wanted == inode
    :silent => self is :waiting(:silent, _)
    :exited(0) => self is :finished
    :exited(code) => self == :exited(code)
      or (self is :gave_up and give_up_code is some(allowed) and allowed == code)
    :signaled(number) => self == :signaled(number)
  }
}

// Where a copy stands, apart from when it's next tried.
pub spec fn Status.place(self) -> Status {
  if self is :waiting(wait, _) { :waiting(wait, :due) } else { self }
}
