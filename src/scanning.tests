import system { FakeDisk, OpenFile }
import unix { FileControl, FileIdentity }
import ./reshuffles { Place }

fn small_site() -> FakeDisk {
  var disk = FakeDisk.new()
  for name in ["a", "docs/b", "docs/.hidden", ".git/config", "docs/.svn/entries"] {
    disk.write_file("kb/{name}", "text")
  }

  disk
}

with Fs, Disk, FileInfo, FileControl = small_site()

fn page_at(address: Str) -> Page { scan("kb")[address.bytes] }

test "files and links are pages, apart from version control's" {
  file_details.make_symlink("docs", "kb/link")
  file_details.make_pipe("kb/pipe", 0o600)
  expect scan("kb").keys().map(address => address.utf8_lossy())
    == ["/a", "/docs/.hidden", "/docs/b", "/link"]
  expect page_at("/link").contents == :link("docs".bytes)
  expect page_at("/a").contents == :hashed(sha256.sha256("text"))
}

test "a rename keeps a page's identity, and a copy doesn't" {
  was = page_at("/a")
  io.rename("kb/a", "kb/docs/c")
  io.copy_file("kb/docs/c", "kb/d")
  expect page_at("/docs/c").identity() == was.identity()
  expect page_at("/d").identity() != was.identity()
}

test "empty files are alike only if their names are" {
  for name in ["x", "docs/x", "y"] { Fs.files["kb/{name}"] = [] }
  expect page_at("/x").contents == page_at("/docs/x").contents
  expect page_at("/x").contents != page_at("/y").contents
}

test "a birth is recorded if the disk has one" {
  FileInfo.id_of.answer_next(:ok(FileIdentity { mount: 1, created: 12_345 }))
  expect page_at("/a").born == 12_345
  FileInfo.id_of.answer_next(:unsupported)
  expect page_at("/a").born is none
}

test "a page or a folder that can't be read fails the scan" {
  file_details.chmod(each<Path>("kb/a", "kb/docs"), 0)
  expect scan("kb") fails io.Error { reason: :denied, .. }
}

test "a backup that can't be read fails nothing, but a folder with such a name does" {
  suffix = each("~", ".bak")
  Fs.write_file("kb/a{suffix}", "text")
  Fs.write_file("kb/docs{suffix}/b", "text")
  file_details.chmod("kb/a{suffix}", 0)
  expect scan("kb").keys().map(address => address.utf8_lossy())
    == ["/a", "/docs/.hidden", "/docs/b", "/docs{suffix}/b"]

  file_details.chmod("kb/docs{suffix}", 0)
  expect scan("kb") fails io.Error { reason: :denied, .. }
}

test "a birth that's a whole second is ignored, and one that can't be read fails the scan" {
  FileInfo.id_of.answer_next(:ok(FileIdentity { mount: 1, created: 7_000_000_000 }))
  expect page_at("/a").born is none
  FileInfo.id_of.answer_next(:failed(:denied))
  expect scan("kb") fails io.Error { reason: :denied, .. }
}

test "a large page is hashed to its last byte" {
  text = List.filled_by(1_000_001, at => u8(at % 251))
  Fs.files["kb/a"] = text
  expect page_at("/a").contents == :hashed(sha256.sha256(text))
}

test "a file has lines up to 1,048,576 bytes, and a link has none" {
  file_details.make_symlink("a", "kb/link")
  expect page_at("/a").lines == lines_of("text")
  expect page_at("/link").lines == []

  // The long line spans several reads.
  long = "x".repeat(1_048_576 - 6)
  Fs.write_file("kb/a", "a\n{long}\nend")
  expect page_at("/a").lines == [lines_of("a")[0], lines_of(long)[0], lines_of("end")[0]].sorted()
  Fs.write_file("kb/a", "a\n{long}\nend" + "\n".repeat(each(1, 1_000_000)))
  expect page_at("/a").lines == []
}

test "a page's number and modification time are the disk's" {
  Fs.time = 1_700_000_000_123_456_789
  Fs.files["kb/new"] = [1]
  expect page_at("/new").modified == 1_700_000_000_123_456_789
  expect page_at("/new").number
    == FileNumber { device: none, inode: file_details.metadata_of(io.open("kb/new")).inode }
}

test "a mounted disk is entered, and its file numbers are kept apart from the top folder's" {
  file_details.make_symlink("b", "kb/docs/link")
  Fs.mount("kb/docs")
  mounted = file_details.metadata_of(io.open("kb/docs/b")).device
  expect scan("kb").map((address, page) => (address.utf8_lossy(), page.number.device))
    == [("/a", none), ("/docs/.hidden", mounted), ("/docs/b", mounted), ("/docs/link", mounted)]

  // The top folder's disk goes unnumbered, whichever one that is.
  expect scan("kb/docs").all((_, page) => page.number.device is none)
}

table Original | text: Str {
  blank        | ""
  first        | "one\ntwo\n"
  duplicate    | "one\ntwo\n"
  same_size    | "six\nten\n"
}

fn reads_to_scan(folder: Path) -> Int {
  earlier = Disk.read_at_yielding.calls.size
  _ = scan(folder)
  Disk.read_at_yielding.calls.size - earlier
}

test "a file is read once, however many names it has, and each is a page" (
  names: Map<Place, Original>,
) {
  disk = io.Folder.open_to_edit(".")
  for folder in ["originals", "linked/a/b", "linked/b"] { disk.make_folders(folder) }
  for original in Set.of(names.values()) { disk.save("originals/{original.name}", original.text) }
  for place, original in names {
    file_details.make_hard_link_in(
      disk,
      "originals/{original.name}",
      "linked{place.address().utf8_lossy()}",
    )
  }

  expect reads_to_scan("linked") == reads_to_scan("originals")

  pages = scan("linked")
  expect pages.size == names.size
  for place, original in names {
    var expected = copy scan("originals")["/{original.name}".bytes]
    if original is :blank { expected.contents = :empty(place.name.text.bytes) }
    expect pages[place.address()] == expected
    expect expected.lines == lines_of(original.text)
  }
}

type Meddling =
  | append
  | overwrite
  | truncate
  | delete_next_file
  | delete_next_link
  | rename(from: Text, to: Text)

// Someone who changes the knowledge base just after one of the scan's reads.
type Editor { plan: Meddling?, reads_before: Int = 0 }

Editor is Disk {
  forward open, open_like, open_to_change, open_above, save_target, draft, draft_in_turn, draft_like
  forward create_to_replace, publish, copy_range, read_at, write_at, sync, sync_yielding
  forward resize, reserve, truncate_and_reopen, size, stat_file, lock, is_locked, sync_parent
  forward unlink, keep_open, free_space, close, real_path

  fn read_at_yielding(
    edit self,
    file: OpenFile,
    at: Int,
    edit into: [u8],
  ) -> Disk.read_at_yielding {
    answer = Disk.read_at_yielding(file, at, edit into)
    @reads_before -= 1
    if @reads_before >= 0 { return answer }

    meddling = @plan.take() else return answer
    match meddling {
      :append => io.open_to_write("kb/a").add("more")
      :overwrite => io.open_to_write("kb/a").write_at(0, "next")
      :truncate => io.open_to_write("kb/a").resize(0)
      :delete_next_file => io.remove("kb/b")
      :delete_next_link => io.remove("kb/c")
      :rename(from, to) => io.Folder.open_to_edit("kb").rename(from, to)
    } catch e {
      panic("couldn't meddle: {e}")
    }

    answer
  }
}

test "a page that changes while it's read, or goes once it's listed, fails the scan" {
  Fs.write_file("kb/b", "text")
  file_details.make_symlink("a", "kb/c")
  with Disk = Editor {
    plan: each(:append, :overwrite, :truncate, :delete_next_file, :delete_next_link),
  } {
    expect scan("kb") fails io.Error { reason: :changed, .. }
  }
}

test "a file that's edited between two of its names is read again" {
  Fs.write_file("kb/b", "text")
  file_details.make_hard_link_in(io.Folder.open_to_edit("kb"), "a", "c")
  with Disk = Editor { plan: :overwrite, reads_before: 2 } {
    pages = scan("kb")
    expect pages["/a".bytes].lines == lines_of("text")
    expect pages["/c".bytes].lines == lines_of("next")
  }
}

test "a page that's moved to where the scan has been fails the scan" {
  with Disk = Editor { plan: :rename("docs/b", "b") } {
    expect scan("kb") fails io.Error { reason: :changed, .. }
  }
}

test "whatever is moved and whenever, a scan fails or shows the pages as they once were" {
  for name in ["docs/deep/c", "more/d", "z"] { Fs.write_file("kb/{name}", name) }
  file_details.make_symlink("d", "kb/more/link")
  from = each("a", "docs/b", "docs/deep", "more/link", "z")
  to = each("b", "docs/a", "more/z", "zz", if from == "docs/deep" { "y" } else { "docs/.hidden" })

  before = scan("kb")
  reads = Disk.read_at_yielding.calls.size
  with Disk = Editor { plan: :rename(from, to), reads_before: each(0..reads) } {
    during: Pages? = some(scan("kb")) catch io.Error { reason: :changed, .. } { none }
    after = scan("kb")
    expect after != before
    expect during is none or during == before or during == after
  }
}

test "version control may carry on during a scan" {
  whole = scan("kb")
  with Disk = Editor { plan: :rename(".git/config", ".git/other") } { expect scan("kb") == whole }
  expect Fs.files.has("kb/.git/other")
}

test "whichever call to the disk fails, a scan fails or finds every page" {
  file_details.make_symlink("docs", "kb/link")
  whole = scan("kb")
  var failures = 0
  for calls_before in 0..100 {
    Fs.failing_calls = [calls_before]
    pages = scan("kb") catch _ {
      failures += 1
      continue
    }

    expect pages == whole
  }

  // The faults were met, and the last was set later than a scan's last call.
  expect failures >= whole.size
  expect not Fs.failing_calls.is_empty()
}
