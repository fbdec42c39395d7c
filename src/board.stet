// Where each copy stands during one schedule, and which steps may come next.
//
// Only one copy runs at a time. One that can't get on is set aside as waiting, and `is_tried_again`
// says when it has another turn. While another copy is paused, it may be given a long wait, which
// is an ordinary turn as far as the others are concerned. Once nobody else can move, it gets a last
// chance.
//
// If no copy goes on in its last chance, standstill.stet may still let them all run together. It
// does so if one is held at a checkpoint while another is left, or if one has since begun or left a
// wait for a lock, or come back to a checkpoint with nothing changed.
import ./exercise { Exercise }
import ./notes { Notes }
import ./scene { Scene }
import ./schedule { CopyId, Step }
import ./status { Event, Retry, Status, Wait }

// After this many turns in a row, the next copy is preferred. Otherwise a retry loop that keeps
// changing a file would keep the lock's holder paused forever.
const max_streak = 20

// A longer loop is always taken for a wait, since each lap of it would cost every copy a turn.
const max_known_laps = 20

// A last chance comes once no other copy can move, and a long wait while another is paused.
pub type TurnKind = ordinary | last_chance | long_wait

type Statuses = List<Status> where it.size <= 26
data Visit { who: CopyId, checkpoint: Text, scene: Scene }

pub type Board {
  pub readonly statuses: Statuses,
  pub readonly scene: Scene,
  pub readonly kills_left: Size,
  pub readonly long_waits_left: Size,
  pub readonly give_up_code: u8?,
  pub readonly notes: Notes = Notes(),
  // Where each copy has been since another last changed anything.
  visits: List<Visit> = [],
  arrivals: Map<(CopyId, Text), Int> = Map(),
  // How often a copy may arrive at a checkpoint without waiting, as its loop was seen to end.
  known_laps: Map<Text, Int> = Map(),
  long_waits_had: Map<CopyId, Int> = Map(),
  latest: CopyId = 0,
  streak: Size = 0,
}

pub spec fn Board.finished(self) -> Int { @statuses.count(status => status is :finished) }

pub spec fn Board.killed(self) -> Int { @statuses.count(status => status is :killed) }

// Whether the rules are the same as before, and every copy but `who`, if any, stands where it did.
pub spec fn Board.has_moved_only(self, who: CopyId?, before: Board) -> Bool {
  @give_up_code == before.give_up_code
    and @statuses.size == before.statuses.size
    and every other in 0..@statuses.size {
      (who is some(mover) and other == mover)
        or @statuses[other].place() == before.statuses[other].place()
    }
}

// Whether all is as before, except that some copies that were under way may have been set loose.
pub spec fn Board.has_only_loosened(self, before: Board) -> Bool {
  @give_up_code == before.give_up_code
    and @kills_left == before.kills_left
    and @long_waits_left == before.long_waits_left
    and identical(@scene, before.scene)
    and @finished() == before.finished()
    and @killed() == before.killed()
    and @statuses.size == before.statuses.size
    and every who in 0..@statuses.size {
      @statuses[who].place() == before.statuses[who].place()
        or (@statuses[who] is :waiting(:silent, _)
          and before.statuses[who] is :paused(_) | :waiting(_, _))
    }
}

// Only the copies in `cast` take part.
pub fn Board.new(exercise: Exercise, cast: [CopyId], take scene: Scene) -> Board {
  claim result.kills_left == exercise.max_kills and result.give_up_code == exercise.give_up_code
  claim result.long_waits_left == exercise.max_long_waits
  claim result.statuses.size == exercise.copies and identical(result.scene, scene)
  claim every who, status in result.statuses {
    if cast.has(who) { status is :unstarted } else { status is :absent }
  }

  var statuses = List<Status>()
  for who in 0..exercise.copies {
    statuses.push(if cast.has(who) { :unstarted } else { :absent })
  }

  Board {
    statuses,
    scene,
    kills_left: exercise.max_kills,
    long_waits_left: exercise.max_long_waits,
    give_up_code: exercise.give_up_code,
  }
}

// Only the copies with the highest priority may go, and never one with 0. A copy that's asleep on a
// lock has its last chance after the others, since one of them may be the lock's slow holder.
fn priority(status: Status) -> Int {
  match status {
    :unstarted | :paused(_) | :waiting(_, :due) => 3
    :waiting(:circling(_) | :silent, :last_chance) => 2
    :waiting(:lock(_), :last_chance) => 1
    :waiting(_, :spent) | :absent | :finished | :gave_up | :killed | :exited(_) | :signaled(_) => 0
  }
}

pub fn Board.allows(self, step: Step) -> Bool {
  // A copy is killed only at a checkpoint, and only while the exercise has kills left.
  claim if result and step.action is :kill {
    @statuses[step.who] is :paused(_) | :waiting(:circling(_), _) and @kills_left > 0
  }

  // A long wait is for a copy that has been set aside, while another is paused.
  claim if step.action is :long_wait {
    result
      == (@long_waits_left > 0
        and @statuses.get(step.who) is some(:waiting(_, retry))
        and retry is not :due
        and any other in 0..@statuses.size { other != step.who and @statuses[other] is :paused(_) })
  }

  // A copy that the examiner has paused can always be let go.
  claim if step.action is :go and @statuses.get(step.who) is some(:paused(_)) { result }

  own = @statuses.get(step.who) else return false
  match step.action {
    :go => priority(own) > 0 and @statuses.all(status => priority(status) <= priority(own))
    :kill => own is :paused(_) | :waiting(:circling(_), :due | :last_chance) and @kills_left > 0
    :long_wait => own is :waiting(_, :last_chance | :spent)
      and @long_waits_left > 0
      and @statuses.any(status => status is :paused(_))
  }
}

// The steps that may come next. The first is the usual one, in which the same copy carries on, or
// else the next in the ring.
pub fn Board.choices(self) -> List<Step> {
  claim every step in result { @allows(step) }

  // A run never stops while a copy has a turn to come.
  claim if result.is_empty() {
    every status in @statuses {
      status is not :unstarted | :paused(_) | :waiting(_, :due | :last_chance)
    }
  }

  first = if @streak < max_streak { @latest } else { @latest + 1 }
  var steps = List<Step>()
  for at, action in schedule.Action.all {
    invariant if at > 0 {
      every who in 0..@statuses.size { steps.has(Step { who }) }
    }

    for offset in 0..@statuses.size {
      invariant every who in 0..@statuses.size {
        if at > 0 or (who - first).floor_mod(@statuses.size) < offset { steps.has(Step { who }) }
      }

      steps.push(Step { who: (first + offset) % @statuses.size, action })
    }
  }

  prove if @statuses.any(status => priority(status) > 0) {
    any who in 0..@statuses.size { @allows(Step { who }) }
  }

  steps.filter(step => @allows(step))
}

// Whether copies are under way, and all have been set aside. So none waits for a paused copy.
pub fn Board.are_all_waiting(self) -> Bool {
  @statuses.any(status => status is :waiting(_, _))
    and not @statuses.any(status => status is :paused(_) | :waiting(_, :due))
}

// Whether a waiting copy is held at a checkpoint, though another may be waiting for it.
pub fn Board.holds_one_back(self) -> Bool {
  any held in 0..@statuses.size {
    @statuses[held] is :waiting(:circling(_), _)
      and any other in 0..@statuses.size { other != held and @statuses[other] is :waiting(_, _) }
  }
}

// The checkpoints in the loop of each copy that's going in circles.
pub fn Board.retry_checkpoints(self) -> Set<(CopyId, Text)> {
  var found = Set<(CopyId, Text)>()
  for visit in @visits {
    if @statuses[visit.who] is :waiting(:circling(_), _) {
      found.add((visit.who, visit.checkpoint))
    }
  }

  found
}

// Records that a copy has been let go after its last chance, though it has had no further turn.
pub fn Board.record_release(edit self, who: CopyId) { @statuses[who] = :waiting(:silent, :spent) }

// Records that a copy has ended at its checkpoint. The ending is told and judged only in a turn of
// its own, so until then it stands as a silent copy that's due one: off the checkpoint, not ended.
pub fn Board.record_dropout(edit self, who: CopyId) { @statuses[who] = :waiting(:silent, :due) }

// Records a turn, and the scene that it left. A last chance or a long wait may have several events.
pub fn Board.record(
  edit self,
  who: CopyId,
  event: Event,
  scene: Scene,
  kind: TurnKind = :ordinary,
) {
  claim @statuses[who].tells(event, @give_up_code) and identical(@scene, scene)
  claim @has_moved_only(who, old self)

  // A copy that's set aside has its last chance to come.
  claim if @statuses[who] is :waiting(_, retry) { retry is :last_chance }

  // The first copy to start can't get out of its work by giving up.
  claim if @statuses[who] is :gave_up {
    any other in 0..@statuses.size {
      other != who and (old @statuses)[other] is not :absent | :unstarted
    }
  }

  // A copy that announces a checkpoint is on record as held there, until its own next turn.
  claim if event is :checkpoint(name) { @statuses[who].checkpoint() == name }
  claim every other in 0..@statuses.size {
    other == who or @statuses[other].checkpoint() == (old @statuses)[other].checkpoint()
  }

  if @statuses[who].checkpoint() is some(checkpoint) {
    @visits.push_unique(Visit { who, checkpoint, scene: @scene })
  }

  status = @status_after(who, event, scene)
  @count_lap(who, status, kind)
  if kind is not :long_wait { @count_turn(who) }
  @end_turn(who, status, scene, kind)
}

fn Board.status_after(self, who: CopyId, event: Event, scene: Scene) -> Status {
  match event {
    :checkpoint(checkpoint) if @is_circle(who, checkpoint, scene) =>
      :waiting(:circling(checkpoint), :last_chance)
    :checkpoint(checkpoint) => :paused(checkpoint)
    :blocked(inode) => :waiting(:lock(inode), :last_chance)
    :silent => :waiting(:silent, :last_chance)
    :exited(0) => :finished
    :exited(code) if @may_give_up(who, code) => :gave_up
    :exited(code) => :exited(code)
    :signaled(number) => :signaled(number)
  }
}

// A long wait is one turn, however many events it has.
pub fn Board.begin_long_wait(edit self, who: CopyId) {
  @long_waits_left -= 1
  @long_waits_had.increment(who)
  @count_turn(who)
}

// A copy's sleeps may have grown in its long waits, so each of those makes this longer.
pub fn Board.last_chance_length(self, who: CopyId, timeout: Duration) -> Duration {
  timeout + timeout * 2 * (@long_waits_had.get(who) else 0)
}

pub fn Board.record_kill(edit self, who: CopyId, scene: Scene) {
  claim @statuses[who] is :killed and identical(@scene, scene)
  claim @has_moved_only(who, old self) and @kills_left == old @kills_left - 1

  @kills_left -= 1
  @count_turn(who)
  @end_turn(who, :killed, scene, :ordinary)
}

// The copy had ended by itself. The kill is used up even so.
pub fn Board.record_missed_kill(edit self, who: CopyId, ending: Event, scene: Scene) {
  @kills_left -= 1
  @record(who, ending, scene)
}

// Has no effect on a copy that isn't waiting.
pub fn Board.set_retry(edit self, who: CopyId, retry: Retry) {
  claim @has_moved_only(none, old self) and identical(@scene, old @scene)

  if @statuses[who] is :waiting(wait, _) { @statuses[who] = :waiting(wait, retry) }
}

// Whether a copy that arrives at this checkpoint, and finds this scene, is back with nothing
// changed.
pub fn Board.is_circle(self, who: CopyId, checkpoint: Text, scene: Scene) -> Bool {
  earlier_laps = @arrivals.get((who, checkpoint)) else 0
  earlier_laps >= (@known_laps.get(checkpoint) else 0)
    and @visits.has(Visit { who, checkpoint, scene })
}

fn Board.count_lap(edit self, who: CopyId, status: Status, kind: TurnKind) {
  checkpoint = status.checkpoint() else return

  // The laps of a long wait earn the others nothing, even if a last chance later ends the loop.
  if kind is :long_wait and status is :waiting(_, _) { return }

  @arrivals.increment((who, checkpoint))
  has_left_loop = @statuses[who] is :waiting(:circling(_), _) and status is :paused(_)
  if has_left_loop and kind is :last_chance { @learn_laps(who) }
}

// The copy has left its loop unaided, so the others may go round as often. But after a kill it has
// probably outwaited a stale lock, and the others would then outwait a live one.
fn Board.learn_laps(edit self, who: CopyId) {
  if @statuses.has(:killed) { return }
  for (visitor, checkpoint), laps in @arrivals {
    if visitor == who and laps <= max_known_laps { @known_laps[checkpoint] = laps }
  }
}

// The only copy to have started has nobody to give way to.
fn Board.may_give_up(self, who: CopyId, code: Int) -> Bool {
  @give_up_code is some(allowed) and allowed == code and any other in 0..@statuses.size {
    other != who and @statuses[other] is not :absent | :unstarted
  }
}

fn Board.end_turn(edit self, who: CopyId, status: Status, scene: Scene, kind: TurnKind) {
  news = @news_of(who, status, scene, kind)
  for other in 0..@statuses.size {
    :waiting(wait, _) = @statuses[other] else continue
    has_lock_changed = wait is :lock(inode) and scene.locks_on(inode) != @scene.locks_on(inode)
    if is_tried_again(news, wait, has_lock_changed) { @set_retry(other, :due) }
  }

  if news is :ending or scene != @scene { @visits.retain(visit => visit.who == who) }
  @notes.update(@scene, scene, status)
  @statuses[who] = status
  @scene = scene
}

// What a turn means to the copies that are waiting.
type News =
  | ending       // That's news by itself, as a lock file may name a process that's now gone.
  | time_passed  // The copy went on unaided, and the time that it needed has passed for the others.
  | change       // A file or a lock has changed.
  | idle_change  // The same, but the copy that changed it got nowhere.
  | nothing

// Which waiting copies are tried again. An idle change is left out for a silent one, or loops that
// write to a log would wake each other forever.
table is_tried_again(news: News, wait: Wait, has_its_lock_changed: Bool) -> Bool {
  :ending or :time_passed | _            | _    => true
  :change or :idle_change | :lock(_)     | true => true
  :change or :idle_change | :circling(_) | _    => true
  :change                 | :silent      | _    => true
  _                       | _            | _    => false
}

fn Board.news_of(self, who: CopyId, status: Status, scene: Scene, kind: TurnKind) -> News {
  if status is not :paused(_) | :waiting(_, _) { return :ending }

  was_on_its_own = kind is :last_chance or @statuses[who] is :waiting(:silent, _)
  if was_on_its_own and status is :paused(_) { return :time_passed }
  if scene == @scene { return :nothing }
  if @gets_nowhere(who, status, scene) { :idle_change } else { :change }
}

// Whether a copy that was silent, or asleep on a lock, still waits in that same way. It may also
// have turned to another such wait, if it has only written notes and no copy is held at a
// checkpoint.
fn Board.gets_nowhere(self, who: CopyId, status: Status, scene: Scene) -> Bool {
  :waiting(before, _) = @statuses[who] else return false
  :waiting(after, _) = status else return false
  if after is :circling(_) { return false }
  after == before
    or (@statuses.all(other => other.checkpoint() is none)
      and @notes.other_changes(@scene, scene).is_empty())
}

fn Board.count_turn(edit self, who: CopyId) {
  @streak = if who == @latest { @streak + 1 } else { 1 }
  @latest = who
}
