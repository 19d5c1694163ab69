import system { FakeDisk }
import unix { FileControl, FileIdentity }

fn small_site() -> FakeDisk {
  var disk = FakeDisk.new()
  for name in ["a", "docs/b", "docs/.hidden", ".git/config", "docs/.svn/entries"] {
    disk.write_file("kb/{name}", "text")
  }

  disk
}

with Fs, Disk, FileInfo, FileControl = small_site()

fn page_at(address: Str) -> Page { scan("kb")[address.bytes] }

test "files and links are pages, apart from version control's" {
  file_details.make_symlink("docs", "kb/link")
  file_details.make_pipe("kb/pipe", 0o600)
  expect scan("kb").keys().map(address => address.utf8_lossy())
    == ["/a", "/docs/.hidden", "/docs/b", "/link"]
  expect page_at("/link").contents == :link("docs".bytes)
  expect page_at("/a").contents == :hashed(sha256.sha256("text"))
}

test "a rename keeps a page's identity, and a copy doesn't" {
  was = page_at("/a")
  io.rename("kb/a", "kb/docs/c")
  io.copy_file("kb/docs/c", "kb/d")
  expect page_at("/docs/c").identity() == was.identity()
  expect page_at("/d").identity() != was.identity()
}

test "empty files are alike only if their names are" {
  for name in ["x", "docs/x", "y"] { Fs.files["kb/{name}"] = [] }
  expect page_at("/x").contents == page_at("/docs/x").contents
  expect page_at("/x").contents != page_at("/y").contents
}

test "a birth is recorded if the disk has one" {
  FileInfo.id_of.answer_next(:ok(FileIdentity { mount: 1, created: 12_345 }))
  expect page_at("/a").born == 12_345
  FileInfo.id_of.answer_next(:unsupported)
  expect page_at("/a").born is none
}

test "a page or a folder that can't be read fails the scan" {
  file_details.chmod(each<Path>("kb/a", "kb/docs"), 0)
  expect scan("kb") fails io.Error { reason: :denied, .. }
}
