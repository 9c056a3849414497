import system { FakeDisk }

fn sample_disk() -> FakeDisk {
  var disk = FakeDisk.new()
  disk.files["text/.git/config"] = copy "x".bytes
  disk.files["text/a.md"] = copy "\u{feff}e\u{301}\r\n".bytes
  disk.files["text/code/.env"] = copy "x".bytes
  disk.files["text/code/b.c"] = copy "b\r".bytes
  disk.files["text/empty"] = []
  disk.files["text/latin"] = [0xe9]
  disk.files["text/picture"] = ['x', 0]
  disk
}

with Fs, Disk, FileInfo, FileControl = sample_disk()

test "text is read from every folder, and what's skipped is named" {
  var texts = List<List<Char>>()
  summary = each_text("text", text => texts.push(text))
  expect texts == ["é\n".char_list(), "b\r".char_list(), []]
  expect summary.files_read == 3
  expect summary.skipped.map(each => "{each.name} {each.reason.name}")
    == [".git hidden", "code/.env hidden", "latin not_text", "picture not_text"]
}

test "a missing folder is an error" {
  expect each_text("nowhere", _ => {}) fails io.Error { reason: :missing, .. }
}

test "every character but a line ending is read as it is" {
  ascii = List.filled_by(127, at => u8(at + 1))
  Fs.files["other/ascii"] = ascii
  var texts = List<List<Char>>()
  _ = each_text("other", text => texts.push(text))
  expect texts == [ascii.map(byte => Char(byte))]
}

// The line is 5 bytes, so reads end inside an accent, before one, and between CR and LF.
test "a file that takes many reads comes through whole" {
  Fs.files["other/long"] = copy "e\u{301}\r\n".repeat(100_000).bytes
  var texts = List<List<Char>>()
  _ = each_text("other", text => texts.push(text))
  expect texts == ["é\n".repeat(100_000).char_list()]
}

test "each of many files is read once" {
  names = List.filled_by(1200, at => at.zero_pad(4))
  for name in names { Fs.files["other/{name[..2]}/{name}"] = copy name.bytes }
  var texts = List<List<Char>>()
  expect each_text("other", text => texts.push(text)) == Summary { files_read: 1200 }
  expect texts == names.map(name => name.char_list())
}

test "a read that fails isn't taken for the end of the file" {
  Disk.read_at.answer_next(:failed(:denied))
  expect each_text("text", _ => {}) fails io.Error { reason: :denied, path: "text/a.md", .. }
}

test "a file that shrinks while it's read stops the run" {
  Disk.read_at.answer_next(:ok(0))
  expect each_text("text", _ => {}) fails io.Error { reason: :busy, path: "text/a.md", .. }
}
