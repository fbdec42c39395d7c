// What the copies share, as the examiner sees it between two turns.
import ./schedule { CopyId }

pub data Scene { files: Map<Text, Contents> = Map(), locks: List<Lock> = [] }

pub type Contents =
  | whole(List<u8>)
  // Only the start of a long file is kept. The digest shows a change to the rest.
  | long(start: List<u8>, size: Int, digest: [u8; 32])
  | folder
  | link(target: List<u8>)
  | unreadable

// A lock that the kernel keeps, from flock or fcntl. It's on a file and not on a name, so `name` is
// none once that file has been removed or replaced, or if it's outside the scratch folder.
pub data Lock { holder: CopyId, inode: Int, name: Text?, is_shared: Bool = false, range: Text = "" }

pub fn Scene.locks_on(self, inode: Int) -> List<Lock> { @locks.filter(lock => lock.inode == inode) }

pub type Part = file(name: Text) | lock(Lock)

pub fn Scene.differences(self, other: Scene) -> Set<Part> {
  var parts = Set<Part>()
  for name in @files.keys() + other.files.keys() {
    if @files.get(name) != other.files.get(name) { parts.add(:file(name)) }
  }

  for lock in @locks + other.locks {
    if @locks.has(lock) != other.locks.has(lock) { parts.add(:lock(lock)) }
  }

  parts
}
