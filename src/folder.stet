// Reads files that belong together, even if their folder's name is given to another meanwhile.

import io
import unix { FileInfo }

// Returns the text of each file, and fails if any is missing or leads out of the folder. Each has
// to be `path` with one more name.
pub fn read_together(path: Path, files: [Path]) -> List<Text> {
  require files.size > 0
  claim if succeeds { result.size == files.size }
  claim if succeeds {
    io.Folder.read_text never failed and io.Reader.read_all never failed
  }

  claim io.Folder.open_to_read.calls.size <= 1

  // This stays the same folder, wherever `path` comes to lead.
  opened = io.Folder.open_to_read(path) catch e { fail io.error(files[0], e.reason) }
  var places = List<Text>(), texts = List<Text>()
  for file in files {
    {
      place = place_of(opened, path, file)
      texts.push(read_text(opened, file, place))
      places.push(place)
    } catch e {
      fail io.error(file, e.reason)
    }
  }

  // The files may all lead through one link inside the folder, which could have been switched.
  for at, file in files {
    if place_of(opened, path, file) != places[at] { fail io.error(file, :changed) }
  }

  texts
}

// Returns where the file really is below the folder, since an open folder follows no link.
fn place_of(opened: io.Folder, path: Path, file: Path) -> Text {
  name = "{file.name() else panic("each file has a name")}"
  if opened.stat(name)?.kind is not some(:link) { return name }

  // Only the path can follow it, so that has to lead to this folder still.
  target = io.real_path(file)
  top = match FileInfo.real_path_of(opened.handle) {
    :ok(found) => found
    :failed(reason) => fail opened.error(name, reason)
  }

  if io.real_path(path) != top { fail opened.error(name, :changed) }
  target.strip_prefix("{top.trim_suffix("/")}/") else fail opened.error(name, :denied)
}

fn read_text(opened: io.Folder, file: Path, place: Str) -> Text {
  found = opened.stat(place) else fail opened.error(place, :missing)
  if found.kind is :file | :folder { return opened.read_text(place) }

  // A named pipe can only be opened by its path.
  pipe = io.open(file)
  if not pipe.stat().is_same_file(found) { fail pipe.error(:changed) }
  pipe.reader().read_all().into_text() else fail pipe.error(:not_utf8)
}
