test "reads every kind of line" {
  text = """
    # A comment
    copies 3
    kills\t1
    long-waits 2

    schedules 40
    turns 90
    patience 200ms
    timeout 2s
    give-up 75
    file counter 10
    file names Akinyi Otieno
    file names Baraka
    file empty
    promise count counter 5
    promise gone lock
    promise alone has read, written
    promise check test -s names  # for the shell
    """
  expect parse(text) == Exercise {
    copies: 3,
    max_kills: 1,
    max_long_waits: 2,
    max_schedules: 40,
    max_turns: 90,
    patience: 200ms,
    timeout: 2s,
    give_up_code: 75,
    files: Map.of_pairs([("counter", "10\n"), ("names", "Akinyi Otieno\nBaraka\n"), ("empty", "")]),
    promises: [
      :count("counter", 10, 5),
      :gone("lock"),
      :alone(["has read", "written"]),
      :check("test -s names  # for the shell"),
    ],
  }
}

expect parse("\u{feff}promise gone lock\r\n") == Exercise { promises: [:gone("lock")] }
expect parse("long-waits 0\npromise gone lock") == parse("promise gone lock")
expect parse("copies 2") fails Invalid.no_promise
expect parse("file n 0\npromise count n\nfile n 1") fails Invalid.line(3, :counted_already)

test "names the line and the mistake" {
  cases: List<(Text, Problem)> = [
    ("copy 2", :unknown_word),
    ("copies 0", :bad_copies),
    ("copies 27", :bad_copies),
    ("kills -1", :bad_kills),
    ("long-waits -1", :bad_long_waits),
    ("long-waits few", :bad_long_waits),
    ("long-waits", :bad_long_waits),
    ("schedules 0", :not_positive),
    ("turns 99999999999999999999", :not_positive),
    ("patience 0s", :bad_duration),
    ("timeout soon", :bad_duration),
    ("give-up 0", :bad_exit_code),
    ("give-up 256", :bad_exit_code),
    ("file ../outside 1", :bad_file_name),
    ("file ..", :bad_file_name),
    ("promise gone a b", :bad_file_name),
    ("promise count counter", :no_start),
    ("promise alone a,", :no_checkpoint),
    ("promise alone", :no_checkpoint),
    ("promise check", :no_command),
    ("promise peace", :unknown_promise),
  ]
  for (line, problem) in cases {
    expect parse("# first\n{line}") fails Invalid.line(2, problem)
  }
}
