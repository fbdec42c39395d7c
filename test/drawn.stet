// Examines drawn programs on real processes, and compares each report with the model's answer.
// Set SEED to draw others.
import exec
import io
import random
import tasks
import ./model { Answer, Case, Fault }

// A shell uses flock, and Python fcntl. A helper is a child that has the locks too, and would
// outlive its parent. Python is slow to start, so its programs are smaller.
table Dialect       | max_copies: Int | max_schedules: Int {
  shell             | 3               | 300
  shell_with_helper | 3               | 300
  python            | 2               | 40
}

data Drawn { name: Text, dialect: Dialect, case: Case, answer: Answer }

table headline(fault: Fault) -> Str {
  :not_alone   => "FAILED: two copies are at"
  :deadlocked  => "FAILED: deadlock."
  :stuck       => "FAILED: stuck."
  :miscounted  => "FAILED: counter should hold"
  :left_behind => "FAILED: lock should be gone"
}

fn main() -> u8 {
  examiner = Env.get("PROGRAM") else panic("stet test sets PROGRAM")
  var rng = random.new(Env.get("SEED")?.to_int() else 1), programs = List<Drawn>()
  for dialect in Dialect.all {
    for copies in [dialect.max_copies, 2, 2, 2] {
      add_program(edit programs, edit rng, dialect, copies, none)
    }

    for fault in [Fault.not_alone, :miscounted, :stuck] {
      add_program(edit programs, edit rng, dialect, dialect.max_copies, fault)
    }

    // With fcntl, the kernel refuses the wait that would make a deadlock.
    if dialect is not :python {
      add_program(edit programs, edit rng, dialect, 2, :deadlocked)
    }
  }

  are_right = tasks.map(programs, max_tasks: 4, drawn => examine(examiner, drawn))
  if are_right.has(false) { 1 } else { 0 }
}

// Adds a program in which copies have to wait, and that fails in just the wanted way. If none is
// wanted, it's one that survives kills.
fn add_program(
  edit programs: List<Drawn>,
  edit rng: random.Rng,
  dialect: Dialect,
  copies: Int,
  wanted: Fault?,
) {
  for _ in 0..100_000 {
    case = Case { ..model.draw(edit rng), copies }
    answer = case.answer(dialect.max_schedules) else continue
    is_wanted = match wanted {
      some(fault) => answer.faults == Set.of([fault])
      none => answer.faults.is_empty() and case.kills > 0
    }

    if is_wanted and answer.has_waits {
      programs.push(Drawn { name: "drawn{programs.size}", dialect, case, answer })
      return
    }
  }

  panic("the model draws no such program")
}

fn examine(examiner: Setting, drawn: Drawn) -> Bool {
  name = drawn.name
  (interpreter, source) = match drawn.dialect {
    :shell => ("sh", in_shell(drawn.case, ""))
    :shell_with_helper => ("sh", in_shell(drawn.case, "sleep 60 &"))
    :python => ("python3", in_python(drawn.case))
  }

  io.save("./{name}.exercise", exercise_for(drawn.case), durable: false)
  io.save("./{name}", source, durable: false)
  diary = "{io.real_path(".")}/{name}.diary"
  words: List<Text> = [interpreter, "{name}.exercise", name, diary]
  ran = exec.run("{examiner} --with {exec.any_argument(words)}")
  report = ran.unchecked_output.utf8_lossy()

  is_right = if drawn.answer.faults.is_empty() {
    count = drawn.answer.schedules.size
    folders = io.read_text("./{name}.diary").lines().map(line => copy line)
    ran.code() == 0
      and report.starts_with("PASSED: tried {count} schedules,")
      and report.contains("no others")
      and folders.size == count
      and Set.of(folders).size == count
  } else {
    ran.code() == 1 and is_a_real_failure(report, drawn.case)
  }

  if not is_right {
    expected = "{drawn.answer.schedules.size} schedules, with faults {drawn.answer.faults.keys()}"
    Console.print("The model has {expected}.\n{exercise_for(drawn.case)}\n{source}\n{report}")
    Console.print(ran.error.utf8_lossy())
  }

  is_right
}

// Whether the report's schedule fails in the model too, and in the way that it says.
fn is_a_real_failure(report: Str, case: Case) -> Bool {
  (_, some(rest)) = report.cut_text(`--replay "`) else return false
  case.fault_after(rest.cut('"').0) is some(fault) and report.starts_with(headline(fault))
}

// The lock files are there from the start, as the model doesn't know that making one is a change.
// On a busy machine, a slow start mustn't count as a turn.
fn exercise_for(case: Case) -> Text {
  var text = """
    copies {case.copies}
    kills {case.kills}
    schedules 1000
    patience 30s
    timeout 1s
    file lock0
    file lock1
    file counter 0
    promise count counter

    """
  if case.promises_gone { text.add("promise gone lock\n") }
  if not case.inside_names().is_empty() {
    text.add("promise alone {case.inside_names().join(", ")}\n")
  }

  text
}

// In each language, copy A begins by noting its folder in the diary.
fn in_shell(case: Case, helper: Str) -> Text {
  var text = """
    checkpoint() \{ echo "$1" >&7; read -r _ <&8; }
    [ "$EXAMINER_COPY" != A ] || pwd >> "$1"
    [ "$EXAMINER_COPY" = B ] && crossed=1 || crossed=0
    exec 3< lock0 4< lock1
    {helper}

    """
  for at, op in case.ops {
    line = match op {
      :read => "read -r number < counter"
      :write => "echo $((number + 1)) > counter"
      :checkpoint(_) => "checkpoint '{model.checkpoint_name(at)}'"
      :lock(lock) => "flock {3 + lock}"
      :lock_crossed(lock) => "flock $((3 + ({lock} ^ crossed)))"
      :unlock_all => "flock -u 3; flock -u 4"
      :make_folder => "until mkdir lock; do checkpoint busy; done"
      :remove_folder => "rmdir lock"
    }

    text.add("{line}\n")
  }

  text
}

fn in_python(case: Case) -> Text {
  var text = """
    import fcntl, os, sys
    def checkpoint(name): os.write(7, name + b"\\n"); os.read(8, 1)
    def write(name, mode, value):
        with open(name, mode) as file: print(value, file=file)
    if os.environ["EXAMINER_COPY"] == "A": write(sys.argv[1], "a", os.getcwd())
    crossed = os.environ["EXAMINER_COPY"] == "B"
    locks = [open("lock0", "w"), open("lock1", "w")]

    """
  for at, op in case.ops {
    line = match op {
      :read => `number = int(open("counter").read())`
      :write => `write("counter", "w", number + 1)`
      :checkpoint(_) => "checkpoint(b'{model.checkpoint_name(at)}')"
      :lock(lock) => "fcntl.lockf(locks[{lock}], fcntl.LOCK_EX)"
      :lock_crossed(lock) => "fcntl.lockf(locks[{lock} ^ crossed], fcntl.LOCK_EX)"
      :unlock_all => "for lock in locks: fcntl.lockf(lock, fcntl.LOCK_UN)"
      :make_folder => "while os.path.exists('lock'): checkpoint(b'busy')\nos.mkdir('lock')"
      :remove_folder => "os.rmdir('lock')"
    }

    text.add("{line}\n")
  }

  text
}
