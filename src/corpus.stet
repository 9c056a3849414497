// Reads the text files in a folder, and in the folders below it.
import io
import ./syntax

pub table SkipReason | description: Str {
  hidden             | "it's hidden"
  not_a_file         | "it's a link or a special file"
  not_text           | "it isn't UTF-8 text"
}

pub data Skipped { name: Text, reason: SkipReason }
pub data Summary { files_read: Int = 0, skipped: List<Skipped> = [] }

// Passes each file's text to `handle`. A file or folder that can't be read fails the whole call.
pub fn each_text(path: Path, handle: fn([Char])) -> Summary {
  folder = io.Folder.open_to_read(path)
  var summary = Summary {}
  for entry in folder.walk(enter: name => not is_hidden(name)) {
    if entry.stat.kind is :folder and not is_hidden(entry.name) { continue }
    text = read_entry(folder, entry) catch SkipReason(reason) {
      summary.skipped.push(Skipped { name: entry.name, reason })
      continue
    }

    handle(text)
    summary.files_read += 1
  }

  summary
}

fn is_hidden(name: Str) -> Bool { name.starts_with(".") or name.contains("/.") }

const chunk_size = 64 * 1024

fn read_entry(folder: io.Folder, entry: io.Entry) -> List<Char> {
  // A file that isn't skipped is read whole, however large it is.
  claim never uses files except [files.read]
  claim every contents: Text {
    if succeeds and io.holds(folder.name_of(entry.name), contents.bytes) {
      result == as_typed(contents)
    }
  }

  if is_hidden(entry.name) { fail SkipReason.hidden }
  if entry.stat.kind is not :file { fail SkipReason.not_a_file }

  // Stopping at the first zero byte saves reading all of a video or a disk image.
  file = folder.open(entry.name)
  size = file.size()
  var bytes = List<u8>()
  while bytes.size < size {
    invariant bytes.size <= size
    invariant every contents: List<u8> {
      if io.holds(file.name, contents) { size == contents.size and bytes == contents[..bytes.size] }
    }

    // There are fewer bytes only if the file has shrunk meanwhile.
    chunk =
      file.read_exact(bytes.size, min(chunk_size, size - bytes.size)) else fail file.error(:busy)
    if chunk.has(0) { fail SkipReason.not_text }
    bytes.extend(chunk)
  }

  as_typed(bytes.utf8() else fail SkipReason.not_text)
}

// A line ends with one press of enter, however the editor saved it.
fn as_typed(text: Str) -> List<Char> { syntax.normalized(text).replace("\r\n", "\n").char_list() }
