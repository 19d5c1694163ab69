// Backups aren't pages.
import file_details
import io
import system { FakeDisk }
import unix { FileControl, FileInfo }
import server/scenarios { CommandResult, run_command }
import ../main { Files, run_main, with_survey }
import ../reshuffles { Place, Reshuffle }

table Suffix | text: Str {
  tilde      | "~"
  bak        | ".bak"
}

type BackupKind = same_file | duplicate | unreadable | symbolic_link

// A backup of any file that's a page or was surveyed, left anywhere.
data Backup { of_file: u8, beside: Place, suffix: Suffix, kind: BackupKind }

fn Backup.write_to_disk(self) {
  disk = io.Folder.open_to_edit(".")
  ids = disk.list_names("files")
  original = "files/{ids[Int(@of_file) % ids.size]}"
  path = "kb{@beside.address().utf8_lossy()}{@suffix.text}"
  disk.remove(path)
  match @kind {
    :same_file => file_details.make_hard_link_in(disk, original, path)
    :duplicate => disk.copy_file(original, path)
    :unreadable => disk.save(path, "private", mode: 0o200)
    :symbolic_link => file_details.make_symlink_below(disk, path, @beside.name.text)
  }
}

test "a backup isn't counted, and is nobody's successor" with scenarios {
  files: Files = [
    ("before/docs/a.md", "A\n"),
    ("before/docs/b.md", "B\n"),
    ("before/docs/b.md~", "B, a draft\n"),
    ("before/home.md", "Home\n"),
    ("after/guides/a.md", "A\n"),
    ("after/guides/a.md.bak", "A\n"),
    ("after/guides/b.md", "B\n"),
    ("after/guides/b.md~", "B\n"),
    ("after/home.md", "Home, edited\n"),
    ("after/home.md~", "Home\n"),
  ]
  with_survey(files, page_count: 3, () => {
    stdout = """
      3 pages surveyed: 1 stayed put, 2 moved, 0 vanished, 0 with several possible successors.

      Redirects (the longest matching prefix wins):
        /docs/ -> /guides/

      """
    expect run_command("compare after saved") == CommandResult { stdout }
  })
}

test "a page that left only a backup vanished, and no other name is special" with scenarios {
  files: Files = [
    ("before/gone.md", "Gone\n"),
    ("before/keep.md", "Keep\n"),
    ("before/x.bak/p.md", "About p.md\n"),
    ("before/x.bak/q.bak.md", "About q.bak.md\n"),
    ("before/x.bak/r.BAK", "About r.BAK\n"),
    ("before/x.bak/~s.md", "About ~s.md\n"),
    ("after/gone.md.bak", "Gone\n"),
    ("after/keep.md", "Keep\n"),
    ("after/y~/p.md", "About p.md\n"),
    ("after/y~/q.bak.md", "About q.bak.md\n"),
    ("after/y~/r.BAK", "About r.BAK\n"),
    ("after/y~/~s.md", "About ~s.md\n"),
  ]
  with_survey(files, page_count: 6, () => {
    stdout = """
      6 pages surveyed: 1 stayed put, 4 moved, 1 vanished, 0 with several possible successors.

      Redirects (the longest matching prefix wins):
        /x.bak/ -> /y~/

      Vanished:
        /gone.md

      """
    expect run_command("compare after saved") == CommandResult { stdout }
  })
}

test "nothing that's printed depends on the backups that are lying around" (
  reshuffle: Reshuffle,
  earlier_backups: List<Backup>,
  later_backups: List<Backup>,
) with Fs, Disk, FileInfo, FileControl = FakeDisk.new() {
  (before, after) = reshuffle.play()
  before.write_to_disk()
  surveyed = run_main("survey kb tidy")
  for backup in earlier_backups { backup.write_to_disk() }
  expect run_main("survey kb untidy") == surveyed

  after.write_to_disk()
  reported = run_main("compare kb tidy")
  tabled = run_main("compare kb tidy --table")
  expect reported.exit_code == 0 and tabled.exit_code == 0
  for backup in later_backups { backup.write_to_disk() }
  expect run_main("compare kb untidy") == reported
  expect run_main("compare kb untidy --table") == tabled
}
