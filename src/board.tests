const empty = Scene {}
const locked_by_a = Scene { locks: [scene.Lock { holder: 0, inode: 7, name: "lock" }] }
const with_lock_folder = Scene { files: Map.of_pairs([("lock", scene.Contents.folder)]) }

fn two_copies(max_kills: Size = 0) -> Board {
  Board(Exercise { max_kills, give_up_code: 75 }, [0, 1], empty)
}

fn Board.offers(self) -> Text { schedule.format(@choices()) }

test "the copy that ran last is preferred, and kills run out" {
  var board = two_copies(max_kills: 1)
  expect board.offers() == "A B"
  board.record(1, :checkpoint("read"), empty)
  expect board.offers() == "B A kill-B"
  board.record_kill(1, empty)
  board.record(0, :checkpoint("read"), empty)
  expect board.offers() == "A"
}

expect Board(Exercise { copies: 3 }, [0, 2], empty).offers() == "A C"

test "a blocked copy is set aside until its lock changes hands" {
  var board = two_copies()
  board.record(0, :checkpoint("locked"), locked_by_a)
  board.record(1, :blocked(7), locked_by_a)
  board.record(0, :checkpoint("written"), Scene { ..locked_by_a, files: with_lock_folder.files })
  expect board.offers() == "A"
  board.record(0, :checkpoint("unlocked"), with_lock_folder)
  expect board.offers() == "A B"
}

test "a copy that goes in a circle is set aside until another changes a file" {
  var board = two_copies()
  board.record(0, :checkpoint("locked"), with_lock_folder)
  for name in ["try", "busy", "try"] { board.record(1, :checkpoint(name), with_lock_folder) }
  expect board.statuses[1] == :waiting(:circling("try"), :last_chance)
  expect board.offers() == "A"
  board.record(0, :checkpoint("unlocked"), empty)
  expect board.offers() == "A B"
}

test "a waiting copy gets a last chance when nobody else can move" {
  var board = two_copies()
  board.record(0, :exited(0), with_lock_folder)
  board.record(1, :silent, with_lock_folder)
  expect board.offers() == "B"
  board.set_retry(1, :spent)
  expect board.offers() == ""
}

test "no copy is preferred forever" {
  var board = two_copies()
  for turn in 0..max_streak { board.record(0, :checkpoint("try {turn}"), empty) }
  expect board.offers() == "B A"
}

test "a copy may give up only after another has started" {
  var board = two_copies()
  board.record(0, :exited(75), empty)
  board.record(1, :exited(75), empty)
  expect board.statuses == [:exited(75), :gave_up]
}

test "a copy that stays silent doesn't wake another silent one" {
  var board = two_copies()
  board.record(0, :silent, empty)
  board.record(1, :silent, empty)
  board.record(0, :silent, with_lock_folder)
  expect board.statuses[1] == :waiting(:silent, :last_chance)
}

// B has turned from sleeping to waiting for a lock. Its first turn made "mine".
test "nor does one that writes notes, unless a copy is held or something else has changed" {
  is_one_held = each(true, false)
  before = Scene { files: Map.of(["lock", "log", "mine"], name => (name, scene.Contents.folder)) }
  var board = Board(Exercise { copies: 3 }, [0, 1, 2], empty), after = copy before
  _ = after.files.swap_remove("mine")
  board.record(2, if is_one_held { :checkpoint("read") } else { :exited(0) }, after)
  board.record(1, :silent, before)
  board.record(0, :silent, before)

  after.files["log"] = :unreadable
  after.files["new"] = :folder
  change = each("none", "removal", "lock")
  if change == "removal" { _ = after.files.swap_remove("lock") }
  if change == "lock" { after.locks = locked_by_a.locks }
  board.record(1, :blocked(7), after)
  expect (board.statuses[0] is :waiting(_, :due)) == (is_one_held or change != "none")
}

test "a slow holder has its last chance before the copy that waits for it" {
  var board = two_copies()
  board.record(0, :silent, locked_by_a)
  board.record(1, :blocked(7), locked_by_a)
  expect board.offers() == "A"
}

test "a loop that one copy has left isn't a wait for the next, unless there was a kill" {
  is_killed = each(true, false)
  var board = Board(Exercise { copies: 3, max_kills: 1 }, [0, 1, 2], empty)
  board.record(2, :checkpoint("lap"), empty)
  if is_killed { board.record_kill(2, empty) } else { board.record(2, :exited(0), empty) }
  for who in [0, 0, 1, 1] { board.record(who, :checkpoint("lap"), empty) }
  for name in ["lap", "out"] { board.record(0, :checkpoint(name), empty, :last_chance) }
  expect board.statuses[1] == :waiting(:circling("lap"), :due)
  board.record(1, :checkpoint("lap"), empty)
  expect (board.statuses[1] is :waiting(_, _)) == is_killed
  board.record(1, :checkpoint("lap"), empty)
  expect board.statuses[1] is :waiting(_, _)
}

fn with_long_waits() -> Board {
  Board(Exercise { copies: 3, max_kills: 1, max_long_waits: 2 }, [0, 1, 2], empty)
}

fn Board.wait_long(edit self, who: CopyId, events: [Event]) {
  @begin_long_wait(who)
  for event in events { @record(who, event, empty, :long_wait) }
}

test "long waits come after the kills, and run out" {
  var board = with_long_waits()
  board.record(0, :checkpoint("read"), empty)
  board.record(1, :blocked(7), empty)
  board.record(2, :silent, empty)
  expect board.offers() == "A kill-A wait-C wait-B"
  board.wait_long(1, [:blocked(7)])
  expect board.offers() == "A kill-A wait-B wait-C"
  board.wait_long(1, [:blocked(7)])
  expect board.offers() == "A kill-A"
}

test "a long wait needs a copy that isn't due, and another that's paused and not waiting" {
  var board = with_long_waits()
  retry = each(Retry.all)
  is_holder_waiting = each(true, false)
  board.record(0, :checkpoint("read"), empty)
  if is_holder_waiting { board.record(0, :checkpoint("read"), empty) }
  board.record(1, :silent, empty)
  board.set_retry(1, retry)
  expect board.offers().contains("wait-") == (retry is not :due and not is_holder_waiting)
}

test "going on in a long wait wakes the others only if it would in an ordinary turn" {
  event = each(Event.silent, Event.blocked(7), Event.checkpoint("busy"))
  var board = with_long_waits()
  board.record(0, :checkpoint("read"), empty)
  for who in [1, 1, 2, 2] { board.record(who, event, empty) }
  board.wait_long(1, [:checkpoint("out")])
  expect (board.statuses[2] is :waiting(_, :due)) == (event is :silent)
}

test "the laps of a long wait earn the others none, whenever the loop ends" {
  var board = with_long_waits()
  board.record(0, :checkpoint("read"), empty)
  for who in [1, 1, 2, 2] { board.record(who, :checkpoint("lap"), empty) }
  board.wait_long(1, List.filled(5, Event.checkpoint("lap")))
  board.record(1, :checkpoint("out"), empty, each(TurnKind.last_chance, TurnKind.long_wait))
  board.record(2, :checkpoint("lap"), empty)
  expect board.statuses[2] is :waiting(_, _)
}
