test "a program's name can't pass for its state" {
  stat = "36 (a) R (b) S 32 19 14 0 -1 4194304 129 0 0 0 0 0 0 0 20 0 1 0 5694 2985984 410\n"
  expect parse_stat(36, 37, stat)
    == Thread { pid: 36, id: 37, state: 'S', group: 19, start_time: 5694 }
  expect parse_stat(36, 37, "") is none
}

expect awaited_descriptor("x86_64", "73 0xc8 0x2 0x0 0x1b6\n") == 200
expect awaited_descriptor("x86_64", "72 0x3 0x7 0x7ffc\n") == 3
expect awaited_descriptor("aarch64", "25 0x3 0x26 0x7ffc\n") == 3
expect awaited_descriptor("x86_64", "72 0x3 0x6 0x7ffc\n") is none
expect awaited_descriptor("aarch64", "73 0x3 0x2 0x0\n") is none
expect awaited_descriptor("x86_64", "running\n") is none

expect parse_field("pos:\t0\nflags:\t0100000\nmnt_id:\t32\nino:\t9977\n", "ino:") == 9977

expect parse_lock("lock:\t1: FLOCK  ADVISORY  WRITE 2377 fe:00:9977 0 EOF")
  == HeldLock { inode: 9977, is_shared: false, range: "" }

expect parse_lock("lock:\t2: OFDLCK ADVISORY  READ -1 00:1a:12 4 7")
  == HeldLock { inode: 12, is_shared: true, range: "4-7" }

expect parse_lock("ino:\t9977") is none
