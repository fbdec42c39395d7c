// Reads what's in a scratch folder. It follows no link and opens no pipe.
import file_details
import io
import sha256
import tasks
import ./scene { Contents }
import ./trouble { Trouble, interrupted }

const kept_bytes = 1024

// The whole folder is read after every turn, so one that's past these limits is refused unread.
const max_total_bytes = 1_000_000_000
const max_path_parts = 100

pub data Survey { files: Map<Text, Contents> = Map(), names_by_inode: Map<Int, Text> = Map() }

pub fn of(path: Path) -> Survey {
  folder = io.Folder.open_to_read(path)
  var found = Survey {}
  entries = folder.walk(enter: below => not is_too_deep(below), on_failure: (_, e) => {
    if e.reason is not :denied and not is_gone(e) { fail e }
  })

  check_limits(entries)
  for entry in entries {
    // Reading very many entries takes seconds, in which some processes are still running.
    if not tasks.yield_now() { fail interrupted() }

    contents = read(folder, entry) catch e {
      if is_gone(e) { continue }
      if e.reason is not :denied { fail e }

      // Lock files are often made with no permissions.
      Contents.unreadable
    }

    found.files[entry.name] = contents
    found.names_by_inode[entry.stat.inode] = entry.name
  }

  found
}

fn is_too_deep(name: Str) -> Bool { name.split('/').count() > max_path_parts }

fn check_limits(entries: [io.Entry]) {
  var total: i128 = 0
  for entry in entries {
    if is_too_deep(entry.name) {
      fail Trouble {
        message: "the folder is too deep: a path in it has more than {max_path_parts} parts",
      }
    }

    if entry.stat.kind is :file { total += entry.stat.size }
  }

  if total > max_total_bytes {
    fail Trouble {
      message: "the folder is too big: its files add up to more than {max_total_bytes.with_commas()} bytes",
    }
  }
}

// Whether an entry has been removed since it was listed, and perhaps replaced by another kind. A
// paused copy's helpers are still running, and so is a copy that's past its last chance.
fn is_gone(e: io.Error) -> Bool {
  e.reason is :missing | :not_file | :not_folder | :is_folder | :link | :invalid
}

fn read(folder: io.Folder, entry: io.Entry) -> Contents {
  match entry.stat.kind {
    :file => read_file(folder.open(entry.name), entry.stat.size)
    :folder => :folder
    :link => :link(file_details.link_target_in(folder, entry.name))
    :pipe | :socket | :char_device | :block_device | :unknown => :unreadable
  }
}

// Only `listed_size` was checked against the limit, and the file may have grown since.
fn read_file(file: io.File, listed_size: Size) -> Contents {
  var start = List<u8>(), hash = sha256.Sha256.new()
  file.read_with(max_bytes: listed_size, chunk => {
    start.extend(chunk.first_items(kept_bytes - start.size))
    hash.add(chunk)
  }) catch io.Error { reason: :busy, .. } {}  // It was cut short meanwhile, so that was all of it.

  if hash.size() == start.size { :whole(start) } else { :long(start, hash.size(), hash.digest()) }
}
