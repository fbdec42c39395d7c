// Reads what's in a scratch folder. It follows no link and opens no pipe.
import file_details
import io
import sha256
import ./scene { Contents }

const kept_bytes = 1024

pub data Survey { files: Map<Text, Contents> = Map(), names_by_inode: Map<Int, Text> = Map() }

pub fn of(path: Path) -> Survey {
  folder = io.Folder.open_to_read(path)
  var found = Survey {}
  entries = folder.walk(enter: _ => true, on_failure: (_, e) => {
    if e.reason is not :denied and not is_gone(e) { fail e }
  })

  for entry in entries {
    contents = read(folder, entry) catch e {
      if is_gone(e) { continue }
      if e.reason is not :denied { fail e }

      // Lock files are often made with no permissions.
      Contents.unreadable
    }

    found.files[entry.name] = contents
    found.names_by_inode[entry.stat.inode] = entry.name
  }

  found
}

// Whether an entry has been removed since it was listed, and perhaps replaced by another kind. A
// paused copy's helpers are still running, and so is a copy that's past its last chance.
fn is_gone(e: io.Error) -> Bool {
  e.reason is :missing | :not_file | :not_folder | :is_folder | :link | :invalid
}

fn read(folder: io.Folder, entry: io.Entry) -> Contents {
  match entry.stat.kind {
    :file => read_file(folder.open(entry.name))
    :folder => :folder
    :link => :link(file_details.link_target_in(folder, entry.name))
    :pipe | :socket | :char_device | :block_device | :unknown => :unreadable
  }
}

fn read_file(file: io.File) -> Contents {
  var start = List<u8>(), hash = sha256.Sha256.new()
  file.read_with(chunk => {
    start.extend(chunk.first_items(kept_bytes - start.size))
    hash.add(chunk)
  }) catch io.Error { reason: :busy, .. } {}  // It was cut short meanwhile, so that was all of it.

  if hash.size() == start.size { :whole(start) } else { :long(start, hash.size(), hash.digest()) }
}
