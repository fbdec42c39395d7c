// Copies that get nowhere may still write files, such as a log of their retries. Nothing can tell
// that from slow work, so it isn't taken for going on.
import ./scene { Part, Scene }
import ./status { Status }

// The files that were made in a turn that left its copy silent, or asleep on a lock.
pub type Notes { names: Set<Text> }

pub fn Notes.new() -> Notes { Notes { names: Set() } }

// Takes in a turn that changed the scene from `before` to `after`, and left its copy at `status`.
pub fn Notes.update(edit self, before: Scene, after: Scene, status: Status) {
  @names.retain(name => after.files.has(name))
  if status is :waiting(:lock(_) | :silent, _) {
    @names.extend(after.files.keys().filter(name => not before.files.has(name)))
  }
}

// How two scenes differ, apart from files that were made or written, and notes that were removed.
pub fn Notes.other_changes(self, before: Scene, after: Scene) -> Set<Part> {
  var changes = after.differences(before)
  changes.retain(part => part is not :file(name) or not (after.files.has(name) or @names.has(name)))
  changes
}
