// Tells a run as a table, with a column for each copy and one for the files.
import printf
import unicode
import unix
import ./run { Run, Turn }
import ./scene { Contents, Lock, Scene }
import ./schedule { CopyId, letter }
import ./status { Status }

// A cell is cut to about this many columns. The listing below the table shows more.
const cell_width = 40

pub fn tell(run: Run) -> Text {
  ending = run.turns.last()?.scene else run.opening
  "{tabulate(run.cast, run.opening, run.turns)}\n{listing(ending)}"
}

// Tells at most `length` turns, with a column for each copy that has one of them.
pub fn tell_beginning(run: Run, length: Size) -> Text {
  turns = run.turns.first_items(length)
  tabulate(run.cast.filter(who => turns.any(turn => turn.step.who == who)), run.opening, turns)
}

fn tabulate(cast: [CopyId], opening: Scene, turns: [Turn]) -> Text {
  var rows: List<List<Text>> = [row("turn", cast.map(who => "copy {letter(who)}"), "files")]
  add_rows(edit rows, "", cast.map(_ => ""), changes(Scene {}, opening))
  for index, turn in turns {
    before = if index == 0 { opening } else { turns[index - 1].scene }
    event = describe_turn(turn)
    cells: List<Text> = cast.map(who => if who == turn.step.who { event } else { "" })
    add_rows(edit rows, "{index + 1}", cells, changes(before, turn.scene))
  }

  draw(rows)
}

fn describe_turn(turn: Turn) -> Text {
  if turn.step.action is not :long_wait { return describe(turn.status, turn.scene) }
  if turn.status is :waiting(_, _) { return "after a long wait, still waits" }
  "after a long wait, {describe(turn.status, turn.scene)}"
}

// What a copy has just done, to follow its name in a sentence.
pub fn describe(status: Status, scene: Scene) -> Text {
  match status {
    :absent | :unstarted => "hasn't started"
    :paused(checkpoint) => "reaches {quote(checkpoint)}"
    :waiting(:lock(inode), :spent) => "still {describe_lock_wait(scene.locks_on(inode))}"
    :waiting(:lock(inode), _) => describe_lock_wait(scene.locks_on(inode))
    :waiting(:circling(checkpoint), :spent) => "never gets past {quote(checkpoint)}"
    :waiting(:circling(checkpoint), _) => "is back at {quote(checkpoint)}"
    :waiting(:silent, :spent) => "still reaches no checkpoint"
    :waiting(:silent, _) => "reaches no checkpoint yet"
    :finished => "finishes"
    :gave_up => "gives up"
    :killed => "is KILLED"
    :exited(code) => "exits with code {code}"
    :signaled(number) => match unix.SignalKind.of_number(number) {
      some(signal) => "dies of SIG{signal.name.upper_ascii()}"
      none => "dies of signal {number}"
    }
  }
}

fn describe_lock_wait(locks: [Lock]) -> Text {
  first = locks.first() else return "waits for a lock"
  var holders = List<CopyId>()
  for lock in locks { holders.push_unique(lock.holder) }
  "waits for {locked_file(first)}, held by {holders.map(letter).join(" and ")}"
}

fn changes(before: Scene, after: Scene) -> List<Text> {
  var lines = List<Text>()
  for name, contents in after.files {
    if before.files.get(name) != contents { lines.push("{safe(name)}: {fit_cell(show(contents))}") }
  }

  for name, _ in before.files {
    if not after.files.has(name) { lines.push("{safe(name)}: removed") }
  }

  for lock in before.locks {
    if not has_lock(after, lock) {
      lines.push("{letter(lock.holder)} unlocks {locked_part(lock)}")
    }
  }

  for lock in after.locks {
    if not has_lock(before, lock) {
      lines.push("{letter(lock.holder)} locks {locked_part(lock)}")
    }
  }

  lines
}

// A lock stays the same when its file is renamed or removed.
fn has_lock(scene: Scene, lock: Lock) -> Bool {
  scene.locks.any(held => Lock { ..held, name: lock.name } == lock)
}

fn locked_file(lock: Lock) -> Text { safe(lock.name else "a file not in the folder") }

fn locked_part(lock: Lock) -> Text {
  var text = locked_file(lock)
  if not lock.range.is_empty() { text.add(", bytes {lock.range}") }
  if lock.is_shared { text.add(" (shared)") }
  text
}

fn listing(scene: Scene) -> Text {
  if scene.files.is_empty() { return "The folder is empty at the end.\n" }
  var text = "Files at the end:\n"
  for name, contents in scene.files { text.add("  {safe(name)}: {show(contents)}\n") }
  text
}

pub fn show(contents: Contents) -> Text {
  match contents {
    :whole(bytes) => if bytes.is_empty() {
      "empty"
    } else {
      quote(bytes.strip_suffix("\n") else bytes)
    }
    :long(start, size, _) => "{quote(start.trim_partial_char())}… ({size.with_commas()} bytes)"
    :folder => "a folder"
    :link(target) => "a link to {quote(target)}"
    :unreadable => "not a readable file"
  }
}

pub fn quote(bytes: [u8]) -> Text {
  escaped = bytes.utf8_lossy()
    .replace("\\", `\\`)
    .replace("\n", `\n`)
    .replace("\t", `\t`)
    .replace("\0", `\0`)
  "\"{safe(escaped)}\""
}

// Text from a student's program mustn't control the terminal.
pub fn safe(text: Str) -> Text { printf.replace_control_chars(text) }

// Keeps both ends, since a log changes at its end.
fn fit_cell(text: Str) -> Text {
  if unicode.display_width(text) <= cell_width { return text }
  unicode.truncate(text, cell_width / 2) + unicode.truncate_start(text, cell_width / 2, "")
}

fn row(number: Str, cells: [Text], change: Str) -> List<Text> {
  var all: List<Text> = [number]
  all.extend(cells)
  all.push(change)
  all
}

fn add_rows(edit rows: List<List<Text>>, number: Str, cells: [Text], changed: [Text]) {
  if number.is_empty() and changed.is_empty() { return }
  rows.push(row(number, cells, changed.first() else ""))
  for index in 1..changed.size { rows.push(row("", cells.map(_ => ""), changed[index])) }
}

// The first row is the heading.
fn draw(rows: [List<Text>]) -> Text {
  var widths = List.filled(rows[0].size, 0)
  for cells in rows {
    for column, cell in cells {
      widths[column] = max(widths[column], unicode.display_width(cell))
    }
  }

  var text = ""
  for index, cells in rows {
    padded = List.filled_by(cells.size, column => unicode.pad_end(cells[column], widths[column]))
    text.add("{padded.join(" | ").trim_end()}\n")
    if index == 0 {
      text.add("{widths.map(width => "-".repeat(width)).join("-+-")}\n")
    }
  }

  text
}
