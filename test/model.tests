// These answers were worked out by hand.
fn two_copies(ops: [Op], kills: Int = 0) -> Case {
  Case { copies: 2, kills, ops, promises_gone: true }
}

const pause = Op.checkpoint(false)

test "the copy that comes second waits for the lock, or doesn't need to" {
  answer = two_copies([:lock(0), :read, pause, :write]).answer(4) else panic("there are four")
  expect answer.schedules.sorted() == ["A A B B", "A B A B B", "B A B A A", "B B A A"]
  expect answer.faults.is_empty() and answer.has_waits
}

expect two_copies([pause, :read, :write], kills: 1).answer(18)?.schedules.size == 18
expect two_copies([pause, :read, :write], kills: 1).answer(17) is none
expect two_copies([:read, pause, :write]).fault_after("A B A B") == :miscounted
expect two_copies([:checkpoint(true)]).fault_after("A B") == :not_alone
expect two_copies([:lock_crossed(0), pause, :lock_crossed(1)]).fault_after("A B A B") == :deadlocked
expect two_copies([:make_folder, pause], kills: 1).fault_after("A kill-A B B") == :stuck
expect two_copies([:make_folder, pause], kills: 1).fault_after("A kill-A") == :left_behind

test "a long wait harms only a copy that's impatient" {
  is_impatient = each(true, false)
  case = Case { ..two_copies([:lock(0), :read, pause, :write]), long_waits: 1, is_impatient }
  answer = case.answer(8) else panic("there are at most eight")
  expect answer.schedules.size == if is_impatient { 8 } else { 6 }
  expect answer.faults.has(:miscounted) == is_impatient
}
