import system { FakeDisk }

with Fs, Disk, FileInfo, FileControl = FakeDisk.new()

test "reads files, folders and links" {
  io.make_folders("scratch/lock")
  io.save("scratch/lock/owner", "A")
  file_details.make_symlink("lock", "scratch/link")
  found = of("scratch")
  expect found.files.keys() == ["link", "lock", "lock/owner"]
  expect found.files.values() == [:link(copy "lock".bytes), :folder, :whole(['A'])]
}

test "a change at the end of a long file is seen" {
  io.make_folders("scratch")
  io.save("scratch/log", "x".repeat(5000) + "a")
  before = of("scratch")
  expect before.files.get("log") is some(:long(start, 5001, _)) and start.size == kept_bytes
  io.save("scratch/log", "x".repeat(5000) + "b")
  expect of("scratch").files != before.files
}
