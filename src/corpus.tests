import system { FakeDisk }

fn sample_disk() -> FakeDisk {
  var disk = FakeDisk.new()
  disk.files["text/.git/config"] = copy "x".bytes
  disk.files["text/a.md"] = copy "\u{feff}e\u{301}\r\n".bytes
  disk.files["text/code/.env"] = copy "x".bytes
  disk.files["text/code/b.c"] = copy "b\r".bytes
  disk.files["text/empty"] = []
  disk.files["text/latin"] = [0xe9]
  disk.files["text/picture"] = ['x', 0]
  disk
}

with Fs, Disk, FileInfo, FileControl = sample_disk()

test "text is read from every folder, and what's skipped is named" {
  var texts = List<List<Char>>()
  summary = each_text("text", text => texts.push(text))
  expect texts == ["é\n".char_list(), "b\r".char_list(), []]
  expect summary.files_read == 3
  expect summary.skipped.map(each => "{each.name} {each.reason.name}")
    == [".git hidden", "code/.env hidden", "latin not_text", "picture not_text"]
}

test "a missing folder is an error" {
  expect each_text("nowhere", _ => {}) fails io.Error { reason: :missing, .. }
}
