// Works out what an examination should find, from the rules in README.md. It's slow and plain, and
// uses none of the examiner's code, so that one mistake can't be in both.
import random

pub type LockId = Int where 0 <= it <= 1

pub type Op =
  | read
  | write  // Writes one more than was read.
  | checkpoint(is_inside: Bool)
  | lock(LockId)
  | lock_crossed(LockId)  // Copy B has the two locks the other way around.
  | unlock_all
  | make_folder  // Tries until it succeeds, with a checkpoint after each failure.
  | remove_folder

// The exercise always promises the count, and that a copy is alone at the `is_inside` checkpoints.
pub data Case {
  copies: Int,
  kills: Int,
  ops: List<Op>,
  promises_gone: Bool,
  // Each failure to make the folder changes a file, so a copy can retry forever.
  notes_retries: Bool = false,
  long_waits: Int = 0,
  // In a long wait, a copy carries on without whatever it has to wait for. It would in a last
  // chance too, which isn't modeled, so such a case mustn't be able to get stuck or deadlocked.
  is_impatient: Bool = false,
}

pub type Fault = not_alone | deadlocked | stuck | miscounted | left_behind

// An increment, with locks and checkpoints put in at random places.
pub fn draw(edit rng: random.Rng) -> Case {
  var ops: List<Op> = [:read, :write]
  if rng.below(3) == 0 { ops = [Op.make_folder] + ops + [Op.remove_folder] }
  extras: List<Op> = [:lock(0), :lock(1), :lock_crossed(0), :lock_crossed(1), :unlock_all]
  for _ in 0..rng.below(5) {
    ops.insert(rng.below(ops.size + 1), extras[rng.below(extras.size)])
  }

  for _ in 0..=rng.below(3) {
    ops.insert(rng.below(ops.size + 1), :checkpoint(rng.below(4) == 0))
  }

  Case { copies: 2 + rng.below(2), kills: rng.below(3), ops, promises_gone: rng.below(2) == 0 }
}

pub fn checkpoint_name(at: Int) -> Text { "op {at}" }

pub fn Case.inside_names(self) -> List<Text> {
  var names = List<Text>()
  for at, op in @ops {
    if op is :checkpoint(true) { names.push(checkpoint_name(at)) }
  }

  names
}

// Every schedule, the ways in which they go wrong, and whether a copy ever has to wait.
pub data Answer { schedules: List<Text> = [], faults: Set<Fault> = Set(), has_waits: Bool = false }

// Returns none if there are more than `limit` schedules.
pub fn Case.answer(self, limit: Int) -> Answer? {
  var answer = Answer {}, pending = [(World(self), List<Text>())].list()
  while pending.pop() is some((world, steps)) {
    if world.players.any(player => player.is_set_aside) { answer.has_waits = true }
    fault = world.fault()
    if fault is not none or world.is_over() {
      if fault is some(found) { answer.faults.add(found) }
      answer.schedules.push(steps.join(" "))
      if answer.schedules.size > limit { return none }
      continue
    }

    for step in world.choices() {
      var next = copy world
      next.take_step(step)
      pending.push((next, steps + [step]))
    }
  }

  answer
}

// Whether any schedule goes wrong in this way.
pub fn Case.can_have(self, fault: Fault) -> Bool {
  var pending = [World(self)].list(), seen = Set<World>()
  while pending.pop() is some(world) {
    if world.fault() == fault { return true }
    if world.fault() is not none or seen.has(world) { continue }
    seen.add(world)
    for step in world.choices() {
      var next = copy world
      next.take_step(step)
      pending.push(next)
    }
  }

  false
}

// What's wrong after a schedule, in which only the copies that it names take part.
pub fn Case.fault_after(self, schedule: Str) -> Fault? {
  var world = World(self)
  for who in 0..@copies {
    if not schedule.contains(letters[who]) { world.players[who].state = :absent }
  }

  for step in schedule.words() { world.take_step(step) }
  world.fault()
}

// The steps that are planned for each schedule in turn, and those of the ones that ran out of
// turns.
pub data Search { plans: List<Text> = [], ran_out: List<Text> = [], has_failed: Bool = false }

pub fn Case.search(self, budget: Int, turns: Int) -> Search {
  var search = Search {}, pending = [List<Text>()].list()
  while search.plans.size < min(budget, pending.size) and search.ran_out.size < 10 {
    plan = copy pending[search.plans.size]
    search.plans.push(plan.join(" "))
    limit = if search.ran_out.is_empty() { turns } else { min(turns, 100) }

    var world = World(self), steps = List<Text>(), departures = List<List<Text>>()
    while world.fault() is none and not world.is_over() and steps.size < limit {
      choices = in_order(world.choices(), steps)
      if steps.size >= plan.size {
        for other in choices[1..] { departures.push(steps + [other]) }
      }

      step = copy (plan.get(steps.size) else choices[0])
      world.take_step(step)
      steps.push(step)
    }

    // Each waiting copy has a last chance, which takes a turn.
    has_time = world.fault() is not some(:deadlocked | :stuck)
      or steps.size + world.players.count(player => player.is_live()) <= limit
    if world.fault() is not none and has_time { return Search { ..search, has_failed: true } }
    if world.is_over() { pending.append(departures) } else { search.ran_out.push(plan.join(" ")) }
  }

  search
}

// Kills come next to last, and long waits last. The same copy carries on, for up to 20 turns, or
// else the next in the ring.
fn in_order(choices: [Text], past: [Text]) -> List<Text> {
  latest = mover_of(past.last() else "A")
  is_tired = past.size >= 20 and past.last_items(20).all(step => mover_of(step) == latest)
  first = if is_tired { latest + 1 } else { latest }
  choices.sorted_by(
    step => (
      step.starts_with("wait-"),
      step.starts_with("kill-"),
      (mover_of(step) - first).floor_mod(letters.size),
    )
  )
}

fn mover_of(step: Str) -> Int {
  letters.find_where(letter => step.ends_with(letter)) else panic("a step names a copy")
}

const letters: List<Text> = ["A", "B", "C"]

type State =
  | absent
  | unstarted
  | paused(is_inside: Bool)
  | blocked(LockId)
  | retrying
  | finished
  | killed

// A copy that's set aside gets no turn until what it waits for has changed.
data Player {
  state: State = :unstarted,
  at: Int = 0,
  number: Int = 0,
  is_set_aside: Bool = false,
  is_circling: Bool = false,
}

data Shared { counter: Int = 0, holders: [Int?; 2] = [none, none], has_folder: Bool = false }
data World { case: Case, players: List<Player>, shared: Shared = Shared {}, long_waits: Int = 0 }

fn World.new(case: Case) -> World { World { case, players: List.filled(case.copies, Player {}) } }

fn Player.is_live(self) -> Bool { @state is not :absent | :finished | :killed }

fn Player.is_paused(self) -> Bool { @state is :paused(_) | :retrying and not @is_circling }

fn World.count(self, state: State) -> Int { @players.count(player => player.state == state) }

fn World.is_over(self) -> Bool { not @players.any(player => player.is_live()) }

fn World.choices(self) -> List<Text> {
  var steps = List<Text>()
  for who, player in @players {
    if player.is_live() and not player.is_set_aside { steps.push(letters[who]) }
    if player.state is :paused(_) | :retrying and @count(:killed) < @case.kills {
      steps.push("kill-{letters[who]}")
    }

    if player.is_set_aside
        and @long_waits < @case.long_waits
        and @players.any(other => other.is_paused()) {
      steps.push("wait-{letters[who]}")
    }
  }

  steps
}

fn World.fault(self) -> Fault? {
  if @count(:paused(true)) > 1 { return :not_alone }
  if @is_over() {
    if not 0 <= @shared.counter - @count(:finished) <= @count(:killed) { return :miscounted }
    return if @case.promises_gone and @shared.has_folder { :left_behind } else { none }
  }

  if @players.any(player => player.is_live() and not player.is_set_aside) { return none }
  if @count(:retrying) > 0 { :stuck } else { :deadlocked }
}

fn World.take_step(edit self, step: Str) {
  who = mover_of(step)
  if not @players[who].is_live() { panic("a copy that has ended takes no step") }
  before = @shared
  is_long_wait = step.starts_with("wait-")
  if is_long_wait { @long_waits += 1 }
  times_out = is_long_wait and @case.is_impatient
  state = if step.starts_with("kill-") { State.killed } else { @run(who, times_out) }
  has_ended = state is :finished | :killed
  if has_ended { @unlock_all(who) }
  for edit player in @players {
    has_news = match player.state {
      :blocked(lock) => @shared.holders[lock] != before.holders[lock]
      else => @shared != before
    }

    if has_ended or has_news { player.is_set_aside = false }
  }

  edit mover = @players[who]
  mover.is_circling = state is :retrying and mover.state is :retrying and not @case.notes_retries
  mover.is_set_aside = state is :blocked(_) or mover.is_circling
  mover.state = state
}

// Runs a copy until it has to stop.
fn World.run(edit self, who: Int, times_out: Bool) -> State {
  while @case.ops.get(@players[who].at) is some(op) {
    match op {
      :read => @players[who].number = @shared.counter
      :write => @shared.counter = @players[who].number + 1
      :checkpoint(is_inside) => {
        @players[who].at += 1
        return :paused(is_inside)
      }
      :lock(named) | :lock_crossed(named) => {
        lock = if op is :lock_crossed(_) and who == 1 { 1 - named } else { named }
        if @shared.holders[lock] is none { @shared.holders[lock] = who }
        if @shared.holders[lock] != who and not times_out { return :blocked(lock) }
      }
      :unlock_all => @unlock_all(who)
      :make_folder => {
        takes_over = times_out and @players[who].state is :retrying
        if @shared.has_folder and not takes_over { return :retrying }
        @shared.has_folder = true
      }
      :remove_folder => @shared.has_folder = false
    }

    @players[who].at += 1
  }

  :finished
}

fn World.unlock_all(edit self, who: Int) {
  for edit holder in @shared.holders {
    if holder == who { holder = none }
  }
}
