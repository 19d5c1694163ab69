// What `--skip` leaves out, and what the table still does for those pages' readers.
import system { FakeDisk }
import unix { FileControl, FileInfo }
import server/scenarios { CommandResult, run_command }
import ../main { Files, expect_warning, run_main, with_survey }
import ../printouts { lines_under, read_address, read_table }
import ../redirects { Table }
import ../reshuffles { Folder, Place, Reshuffle, Site, Steps }

type Subfolder = Folder where it is not :top

fn skip_options(folders: [Subfolder]) -> Text {
  folders.map(folder => "--skip {folder.path}").join(" ")
}

fn emptied(site: Site, folders: [Subfolder]) -> Site {
  ids = site.ids.filter((address, _) => folders.all(folder => not address.starts_with(folder.path)))
  Site { ..site, ids }
}

// What a report says of the pages' fates, less anything about the table.
fn fates_in(report: Str) -> List<Text> {
  report.split_text("\n\n")
    .filter(block => not block.starts_with("Redirects"))
    .flat_map(block => block.lines().map(line => copy line.cut_text(" (a folder's rule").0))
}

fn table_in(report: Str) -> Table { read_table(lines_under("Redirects", report)) }

// Compares a run that skips the folders with one in which they really are empty.
fn check_skipping(reshuffle: Reshuffle, folders: [Subfolder]) {
  (before, after) = reshuffle.play()
  (rest_before, rest_after) = (emptied(before, folders), emptied(after, folders))
  before.write_to_disk()
  expect run_main("survey kb whole").exit_code == 0
  rest_before.write_to_disk()
  expect run_main("survey kb rest").exit_code == 0

  after.write_to_disk()
  reported = run_main("compare kb whole {skip_options(folders)}")
  rest_after.write_to_disk()
  expected = run_main("compare kb rest")
  expect reported.exit_code == 0 and expected.exit_code == 0
  expect fates_in(reported.stdout) == fates_in(expected.stdout)
  expect run_main("compare kb rest {skip_options(folders)}") == expected

  served = table_in(reported.stdout)
  expect_warning(reported.stdout, served, after)

  plain = table_in(expected.stdout)
  unmatched = (
    lines_under("Vanished", expected.stdout) + lines_under("Several", expected.stdout)
  ).map(line => read_address(line))
  for address, id in before.ids {
    destination = served.resolve(address)
    if rest_before.ids.has(address) and not unmatched.has(address) {
      expect destination == plain.resolve(address)
    } else if destination != address and after.ids.get(destination) is some(now) {
      if rest_before.ids.has(address) {
        expect rest_after.ids.has(destination)
      } else {
        expect now == id or after.texts[now] == before.texts[id]
      }
    }
  }
}

test "a page that went to a skipped trash has vanished" with scenarios {
  files: Files = [
    ("before/docs/a.md", "A\n"),
    ("before/docs/b.md", "B\n"),
    ("before/docs/c.md", "C\n"),
    ("before/docs/fax.md", "Fax\n"),
    ("before/trash/back.md", "Back\n"),
    ("before/trash/old.md", "Old\n"),
    ("before/trashcan/k.md", "K\n"),
    ("after/back.md", "Back\n"),
    ("after/guides/a.md", "A\n"),
    ("after/guides/b.md", "B\n"),
    ("after/guides/c.md", "C\n"),
    ("after/trash/2026/c.md", "C\n"),
    ("after/trash/fax.md", "Fax\n"),
    ("after/trashcan/k.md", "K\n"),
  ]
  with_survey(files, page_count: 7, () => {
    stdout = """
      5 pages surveyed: 1 stayed put, 3 moved, 1 vanished, 0 with several possible successors.

      Redirects (the longest matching prefix wins):
        /docs/ -> /guides/

      Vanished:
        /docs/fax.md

      """
    expect run_command("compare after saved --skip /trash/") == CommandResult { stdout }

    // None of these covers a page.
    for folder in ["/nowhere/", "/%74rash/", "/./trash/", "/trash/fax.md/", "//"] {
      expect run_command("compare after saved --skip {folder} --table") == CommandResult {
        stdout: "/docs/\t/guides/\n/docs/fax.md\t/trash/fax.md\n/trash/back.md\t/back.md\n",
        stderr: "7 pages surveyed: 1 stayed put, 4 moved, 1 vanished, "
          + "1 with several possible successors.\n",
      }
    }
  })
}

test "a line is a page's own if only skipped copies shared it" with scenarios {
  files: Files = [
    ("before/bins.md", "Bins\n"),
    ("before/hr/leave.md", "leave 1\nleave 2\nleave 3\nSee /hr/\n"),
    ("before/hr/pay.md", "pay 1\npay 2\npay 3\nSee /hr/\n"),
    ("before/hr/visa.md", "visa 1\nvisa 2\nvisa 3\nSee /hr/\n"),
    ("before/print view/hr/leave.md", "Printable\nleave 1\nleave 2\nleave 3\nSee /hr/\n"),
    ("before/print view/hr/pay.md", "Printable\npay 1\npay 2\npay 3\nSee /hr/\n"),
    ("before/print view/hr/visa.md", "Printable\nvisa 1\nvisa 2\nvisa 3\nSee /hr/\n"),
    ("after/office/trash/bins.md", "Bins\n"),
    ("after/people/leave.md", "leave 1\nleave 2\nleave 3\nSee /people/\n"),
    ("after/people/pay.md", "pay 1\npay 2\npay 3\nSee /people/\n"),
    ("after/print view/people/leave.md", "Printable\nleave 1\nleave 2\nleave 3\nSee /people/\n"),
    ("after/print view/people/pay.md", "Printable\npay 1\npay 2\npay 3\nSee /people/\n"),
    ("after/trash/visa.md", "visa 1\nvisa 2\nvisa 3\nSee /people/\n"),
  ]
  with_survey(files, page_count: 7, () => {
    stdout = """
      4 pages surveyed: 0 stayed put, 3 moved, 1 vanished, 0 with several possible successors.

      Redirects (the longest matching prefix wins):
        /bins.md -> /office/trash/bins.md
        /hr/ -> /people/

      Vanished:
        /hr/visa.md

      Moved and edited:
        /hr/leave.md -> /people/leave.md (3 of 3 lines)
        /hr/pay.md -> /people/pay.md (3 of 3 lines)

      """
    expect run_command("compare after saved --skip /trash/ --skip '/print view/'")
      == CommandResult { stdout }

    rules = "/bins.md\t/office/trash/bins.md\n/hr/\t/people/\n/hr/visa.md\t/trash/visa.md\n"
    stderr =
      "4 pages surveyed: 0 stayed put, 4 moved, 0 vanished, 0 with several possible successors.\n"
    expect run_command("compare after saved --table --skip '/print view/hr/' --skip '/print view/'")
      == CommandResult { stdout: rules, stderr }
  })
}

test "the table makes exceptions for a skipped page and for a chain of rules" with scenarios {
  files: Files = [
    ("before/docs/trash/t.md", "Trashed\n"),
    ("before/docs/x.md", "About x\n"),
    ("before/docs/y.md", "About y\n"),
    ("before/docs/z.md", "About z\n"),
    ("before/next/a.md", "About a\n"),
    ("before/next/b.md", "About b\n"),
    ("before/next/c.md", "About c\n"),
    ("before/next/fax.md", "Fax\n"),
    ("before/next/index.md", "Next index\n"),
    ("before/now/index.md", "About index\n"),
    ("before/now/p.md", "About p\n"),
    ("before/now/q.md", "About q\n"),
    ("before/now/r.md", "About r\n"),
    ("before/now/s.md", "About s\n"),
    ("after/docs/trash/t.md", "Trashed\n"),
    ("after/guides/x.md", "About x\n"),
    ("after/guides/y.md", "About y\n"),
    ("after/guides/z.md", "About z\n"),
    ("after/now/a.md", "About a\n"),
    ("after/now/b.md", "About b\n"),
    ("after/now/c.md", "About c\n"),
    ("after/old/index.md", "About index\n"),
    ("after/old/p.md", "About p\n"),
    ("after/old/q.md", "About q\n"),
    ("after/old/r.md", "About r\n"),
    ("after/old/s.md", "About s\n"),
  ]
  with_survey(files, page_count: 14, () => {
    stdout = """
      13 pages surveyed: 0 stayed put, 11 moved, 2 vanished, 0 with several possible successors.

      Redirects (the longest matching prefix wins):
        /docs/ -> /guides/
        /docs/trash/t.md stays
        /next/ -> /now/
        /next/index.md stays
        /now/ -> /old/
        /now/a.md stays
        /now/b.md stays
        /now/c.md stays

      Vanished:
        /next/fax.md
        /next/index.md

      """
    expect run_command("compare after saved --skip /docs/trash/") == CommandResult { stdout }
  })
}

test "other pages fare as if the skipped folders were empty, and no reader is misled" (
  reshuffle: Reshuffle,
  folders: [Subfolder; 2],
) with Fs, Disk, FileInfo, FileControl = FakeDisk.new() {
  check_skipping(reshuffle, folders)
}

// Generated reshuffles seldom get a folder's rule to do this.
test "no reader is misled when a folder's rule takes along ambiguous and skipped pages"
    with Fs, Disk, FileInfo, FileControl = FakeDisk.new() {
  (first, second) = (Place { folder: :b, name: :y }, Place { folder: :top, name: :x })
  later: Steps = [:copy_folder(:a, :b, true), :copy_page(first, second)]
  check_skipping(Reshuffle { births: :every_file, earlier: [:delete(first)], later }, [:a_b])
}
