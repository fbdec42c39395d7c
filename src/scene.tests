test "two scenes differ in each file or lock that came, went or changed" {
  (kept, freed) = (Lock { holder: 0, inode: 1, name: "a" }, Lock { holder: 0, inode: 2, name: "b" })
  taken = Lock { ..freed, holder: 1 }
  var before = Scene { locks: [kept, freed] }, after = Scene { locks: [taken, kept] }
  for name in ["same", "changed", "went"] { before.files[name] = :folder }
  for name in ["came", "same"] { after.files[name] = :folder }
  after.files["changed"] = :unreadable
  expect before.differences(after)
    == Set.of([Part.file("changed"), :file("went"), :file("came"), :lock(freed), :lock(taken)])
}
