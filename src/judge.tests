const crossed = Scene {
  locks: [
    scene.Lock { holder: 0, inode: 1, name: "a" },
    scene.Lock { holder: 1, inode: 2, name: "b" },
  ],
}

fn blocked_on(inode: Int) -> Status { :waiting(:lock(inode), :spent) }

expect standstill([blocked_on(2), blocked_on(1)], crossed) == :deadlocked
expect standstill([:paused("locked"), blocked_on(1)], crossed) is none
expect standstill([:waiting(:silent, :spent), blocked_on(1)], crossed) == :stuck
expect standstill([:finished, blocked_on(9)], crossed) == :stuck  // An outsider has this lock.
expect standstill([:killed, :waiting(:circling("busy"), :spent)], Scene {}) == :stuck
expect standstill([:finished, :killed, :absent], Scene {}) is none

test "two copies may not be inside together" {
  promises: List<Promise> = [:alone(["read", "written"])]
  expect after_turn(promises, [:paused("read"), :paused("written")]) is some(:not_alone(_))
  expect after_turn(promises, [:paused("read"), :paused("outside"), :killed]) is none
}

expect after_turn([], [:finished, :exited(1)]) == :exited(1)
expect after_turn([], [:signaled(11), :unstarted]) == :signaled(11)

test "a killed copy may or may not have counted" {
  found = each(8..18)
  is_kept = count("n", found, 10, 2, Tally { finished: 2, killed: 1 }) is none
  expect is_kept == (found is 14 | 15 | 16)
}

test "a counter is one whole number" {
  cases: List<(Text, Int?)> = [(" 12\n", 12), ("", none), ("1\n1\n", none), ("two", none)]
  for (text, number) in cases {
    var seen = Scene {}
    seen.files["n"] = :whole(copy text.bytes)
    expect number_in(seen, "n") == number
    expect number_in(seen, "missing") is none
  }
}

expect Failure.miscounted("n", 3, 3).is_like(:miscounted("n", 2, 2))
expect not Failure.miscounted("n", 3, 3).is_like(:miscounted("m", 3, 3))
expect not Failure.stuck.is_like(:deadlocked)
expect not Failure.exited(1).is_like(:exited(2))
expect not Failure.exited(11).is_like(:signaled(11))
expect Failure.check_failed("cmp a b", "line 1").is_like(:check_failed("cmp a b", "line 2"))
