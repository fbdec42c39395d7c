import ./exercise { Exercise }
import ./toy { Op, counting, increment, with_a_kill }

test "a lost update" {
  expect tell(toy.play(increment, counting, "A B")) == """
    turn | copy A         | copy B         | files
    -----+----------------+----------------+-------------
         |                |                | counter: "0"
    1    | reaches "read" |                |
    2    |                | reaches "read" |
    3    |                | finishes       | counter: "1"
    4    | finishes       |                |

    Files at the end:
      counter: "1"

    """
}

test "a wait for a lock, and a kill that frees it" {
  run = toy.play([Op.flock(:fixed(0))] + increment, with_a_kill, "A B kill-A")
  expect tell(run).lines()[3..7].join("\n") == """
    1    | reaches "read" |                            | A locks lock0
    2    |                | waits for lock0, held by A |
    3    | is KILLED      |                            | A unlocks lock0
    4    |                | reaches "read"             | B locks lock0
    """
}

test "a long wait that gets nowhere, and one that times out" {
  (first, words) = each((Op.read, "still waits"), (Op.lose_patience, `reaches "read"`))
  exercise = Exercise { ..counting, max_long_waits: 1 }
  run = toy.play([first, Op.flock(:fixed(0))] + increment, exercise, "A B wait-B")
  expect tell(run).lines()[5] == "3    |                | after a long wait, {words} |"
}

test "removing a locked file doesn't unlock it" {
  held = Lock { holder: 0, inode: 1, name: "lock" }
  var before = Scene { locks: [held] }
  before.files["lock"] = :whole([])
  expect changes(before, Scene { locks: [Lock { ..held, name: none }] }) == ["lock: removed"]
}

expect quote("a\nb\u{1b}[2J") == "\"a\\nb\u{fffd}[2J\""

test "any contents fit on one short line" (contents: Contents) {
  cell = fit_cell(show(contents))
  expect unicode.display_width(cell) <= cell_width and cell.bytes.all(byte => byte >= ' ')
}
