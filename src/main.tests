// These tests run the real main on a simulated machine.
import file_details
import server/scenarios {
  CommandResult, check_all_or_nothing, check_concurrent, read_file, read_file_bytes, remove_file,
  run_command, write_file,
}
import system { FakeDisk, FakeEnv, FakeStdout }
import unix { FakeStderr, FileControl, FileInfo, Stderr }
import ./printouts { lines_under, read_address, read_table }
import ./redirects { Table }
import ./reshuffles { Folder, Place, Reshuffle, Site }

// Each file's path and contents.
type Files = List<(Str, [u8])>

// Runs a scene on a machine that has these files, once before/ has been surveyed as `saved`.
fn with_survey(files: Files, page_count: Int, scene: fn()) {
  scenarios.run(main, autostart: false, files: files, () => {
    expect run_command("survey before saved")
      == CommandResult { stdout: "Surveyed {page_count} pages.\n" }
    scene()
  })
}

fn with_site(scene: fn()) {
  files: Files = [
    ("kb/index.md", "welcome"),
    ("kb/docs/a.md", "a"),
    ("kb/docs/b.md", "b"),
    ("kb/docs/c.md", "c"),
    ("other/index.md", "other"),
  ]
  scenarios.run(main, autostart: false, files: files, scene)
}

fn refused(message: Str) -> CommandResult {
  CommandResult { exit_code: 1, stderr: "reshuffle: {message}\n" }
}

test "a survey records every page" with scenarios {
  with_site(() => {
    expect run_command("survey kb saved") == CommandResult { stdout: "Surveyed 4 pages.\n" }
    saved = read_file_bytes("saved") else panic("nothing was saved")
    expect survey.decode(saved).keys().map(address => address.utf8_lossy())
      == ["/docs/a.md", "/docs/b.md", "/docs/c.md", "/index.md"]
  })
}

test "a survey holds the pages' lines, but not their text" with scenarios {
  with_site(() => {
    text = "Salaries\nThe director earns plenty.\n"
    write_file("kb/pay.md", text)
    expect run_command("survey kb saved").exit_code == 0
    saved = read_file_bytes("saved") else panic("nothing was saved")
    expect survey.decode(saved)["/pay.md".bytes].lines.size == 2
    expect not ["Salaries", "director", "plenty"].any(word => saved.contains(word))
  })
}

test "a survey replaces nothing, and stays out of the knowledge base" with scenarios {
  with_site(() => {
    expect run_command("survey kb other/index.md")
      == refused(`"other/index.md" already exists, and a survey never replaces a file`)
    expect read_file("other/index.md") == "other"
    expect run_command("survey kb kb/docs/saved")
      == refused(`"kb/docs/saved" is inside the knowledge base, so choose a place outside it`)
    expect run_command("survey nowhere saved") == refused("\"nowhere\": no such file or folder")
    expect read_file("saved") is none
  })
}

// A fake disk takes time to read and save, which mustn't pass for the wait.
test "a survey waits for the clock that dates births to tick"
    with Fs, Disk, FileInfo, FileControl = FakeDisk.new(),
      Stdout, Console = FakeStdout.new(),
      Env = FakeEnv { arguments: ["survey", "kb", "saved"], trusts_arguments: true } {
  Fs.write_file("kb/a", "a")
  disk_time = time_taken(() => io.save_new("other", survey.encode(scanning.scan("kb"))))
  expect time_taken(() => expect main() == 0) > disk_time + 10ms
}

fn time_taken<E>(work: fn() fails E) -> Duration {
  started = Clock.monotonic()
  work()
  Clock.monotonic() - started
}

test "whatever fails, a survey is saved whole or not at all" with scenarios {
  with_site(() => check_all_or_nothing("survey kb saved"))
}

test "of two surveys at once under one name, only one is saved" with scenarios {
  with_site(() => check_concurrent("survey kb saved", "survey other saved"))
}

// Surveys the site, and then moves its folder by copying.
fn survey_and_reshuffle() {
  expect run_command("survey kb saved").exit_code == 0
  for name in ["a", "b", "c"] {
    write_file("kb/guides/{name}.md", name)
    remove_file("kb/docs/{name}.md")
  }

  remove_file("kb/index.md")
  write_file("kb/docs/new.md", "new")
}

test "a comparison prints the report, or the table alone" with scenarios {
  with_site(() => {
    survey_and_reshuffle()
    summary =
      "4 pages surveyed: 0 stayed put, 3 moved, 1 vanished, 0 with several possible successors.\n"
    rest = """

      Redirects (the longest matching prefix wins):
        /docs/ -> /guides/
        /docs/new.md stays

      Vanished:
        /index.md

      """
    expect run_command("compare kb saved") == CommandResult { stdout: summary + rest }
    expect run_command("compare kb saved --table")
      == CommandResult { stdout: "/docs/\t/guides/\n/docs/new.md\t/docs/new.md\n", stderr: summary }
  })
}

test "a comparison prints nothing without a sound survey and a folder" with scenarios {
  with_site(() => {
    survey_and_reshuffle()
    expect run_command("compare kb other/index.md") == refused("this isn't a survey")
    expect run_command("compare kb lost") == refused(`"lost": no such file or folder`)
    expect run_command("compare lost saved") == refused(`"lost": no such file or folder`)

    saved = read_file_bytes("saved") else panic("nothing was saved")
    write_file("saved", saved[..saved.size - 1])
    expect run_command("compare kb saved") == refused("the survey is damaged")
  })
}

test "a wrong command line exits with 2" with scenarios {
  with_site(() => {
    expect run_command("survey kb").exit_code == 2
    expect run_command("--help").stdout.contains("usage")
  })
}

test "a backup isn't counted, and is nobody's successor" with scenarios {
  files: Files = [
    ("before/docs/a.md", "A\n"),
    ("before/docs/b.md", "B\n"),
    ("before/docs/b.md~", "B, a draft\n"),
    ("before/home.md", "Home\n"),
    ("after/guides/a.md", "A\n"),
    ("after/guides/a.md.bak", "A\n"),
    ("after/guides/b.md", "B\n"),
    ("after/guides/b.md~", "B\n"),
    ("after/home.md", "Home, edited\n"),
    ("after/home.md~", "Home\n"),
  ]
  with_survey(files, page_count: 3, () => {
    stdout = """
      3 pages surveyed: 1 stayed put, 2 moved, 0 vanished, 0 with several possible successors.

      Redirects (the longest matching prefix wins):
        /docs/ -> /guides/

      """
    expect run_command("compare after saved") == CommandResult { stdout }
  })
}

test "a page that left only a backup vanished, and no other name is special" with scenarios {
  files: Files = [
    ("before/gone.md", "Gone\n"),
    ("before/keep.md", "Keep\n"),
    ("before/x.bak/p.md", "About p.md\n"),
    ("before/x.bak/q.bak.md", "About q.bak.md\n"),
    ("before/x.bak/r.BAK", "About r.BAK\n"),
    ("before/x.bak/~s.md", "About ~s.md\n"),
    ("after/gone.md.bak", "Gone\n"),
    ("after/keep.md", "Keep\n"),
    ("after/y~/p.md", "About p.md\n"),
    ("after/y~/q.bak.md", "About q.bak.md\n"),
    ("after/y~/r.BAK", "About r.BAK\n"),
    ("after/y~/~s.md", "About ~s.md\n"),
  ]
  with_survey(files, page_count: 6, () => {
    stdout = """
      6 pages surveyed: 1 stayed put, 4 moved, 1 vanished, 0 with several possible successors.

      Redirects (the longest matching prefix wins):
        /x.bak/ -> /y~/

      Vanished:
        /gone.md

      """
    expect run_command("compare after saved") == CommandResult { stdout }
  })
}

// Runs main on the test's own fake disk.
fn run_main(arguments: Str) -> CommandResult {
  with Stdout, Console = FakeStdout.new(),
      Stderr = FakeStderr {},
      Env = FakeEnv {
        arguments: arguments.words().map(word => copy word),
        trusts_arguments: true,
      } {
    exit_code = main()
    CommandResult { exit_code, stdout: Stdout.out.utf8_lossy(), stderr: Stderr.bytes.utf8_lossy() }
  }
}

// What was printed has to warn of just those of the site's pages that the table redirects.
fn expect_warning(printed: Str, served: Table, site: Site) {
  hidden = site.ids.keys().filter(address => served.resolve(address) != address).sorted()
  expect lines_under("Redirected,", printed).map(line => read_address(line)) == hidden
}

table Suffix | text: Str {
  tilde      | "~"
  bak        | ".bak"
}

type BackupKind = same_file | duplicate | unreadable | symbolic_link

// A backup of any file that's a page or was surveyed, left anywhere.
data Backup { of_file: u8, beside: Place, suffix: Suffix, kind: BackupKind }

fn Backup.write_to_disk(self) {
  disk = io.Folder.open_to_edit(".")
  ids = disk.list_names("files")
  original = "files/{ids[Int(@of_file) % ids.size]}"
  path = "kb{@beside.address().utf8_lossy()}{@suffix.text}"
  disk.remove(path)
  match @kind {
    :same_file => file_details.make_hard_link_in(disk, original, path)
    :duplicate => disk.copy_file(original, path)
    :unreadable => disk.save(path, "private", mode: 0o200)
    :symbolic_link => file_details.make_symlink_below(disk, path, @beside.name.text)
  }
}

test "nothing that's printed depends on the backups that are lying around" (
  reshuffle: Reshuffle,
  earlier_backups: List<Backup>,
  later_backups: List<Backup>,
) with Fs, Disk, FileInfo, FileControl = FakeDisk.new() {
  (before, after) = reshuffle.play()
  before.write_to_disk()
  surveyed = run_main("survey kb tidy")
  for backup in earlier_backups { backup.write_to_disk() }
  expect run_main("survey kb untidy") == surveyed

  after.write_to_disk()
  reported = run_main("compare kb tidy")
  tabled = run_main("compare kb tidy --table")
  expect reported.exit_code == 0 and tabled.exit_code == 0
  for backup in later_backups { backup.write_to_disk() }
  expect run_main("compare kb untidy") == reported
  expect run_main("compare kb untidy --table") == tabled
}

test "the table comes with a warning of the pages that it hides" with scenarios {
  files: Files = [
    ("before/now/x.md", "Version 1 of x.md\n"),
    ("before/now/y z.md", "Version 1 of y z.md\n"),
    ("before/next/x.md", "Version 2 of x.md\n"),
    ("before/next/y z.md", "Version 2 of y z.md\n"),
    ("after/old/x.md", "Version 1 of x.md\n"),
    ("after/old/y z.md", "Version 1 of y z.md\n"),
    ("after/now/x.md", "Version 2 of x.md\n"),
    ("after/now/y z.md", "Version 2 of y z.md\n"),
  ]
  with_survey(files, page_count: 4, () => {
    stderr = """
      4 pages surveyed: 0 stayed put, 4 moved, 0 vanished, 0 with several possible successors.

      Redirected, though another page now has the address:
        /now/x.md
        /now/y%20z.md

      """
    expect run_command("compare after saved --table")
      == CommandResult { stdout: "/next/\t/now/\n/now/\t/old/\n", stderr }
  })
}

test "with --table or without, I'm told of just the live pages that are redirected" (
  reshuffle: Reshuffle,
) with Fs, Disk, FileInfo, FileControl = FakeDisk.new() {
  (before, after) = reshuffle.play()
  before.write_to_disk()
  expect run_main("survey kb saved").exit_code == 0
  after.write_to_disk()
  reported = run_main("compare kb saved")
  tabled = run_main("compare kb saved --table")
  expect reported.exit_code == 0 and tabled.exit_code == 0

  served = read_table(tabled.stdout.lines().map(line => copy line))
  for printed in [reported.stdout, tabled.stderr] { expect_warning(printed, served, after) }
}

test "pages whose links were mended are found by their lines" with scenarios {
  files: Files = [
    ("before/docs/a.md", "# A\nA 1\nA 2\nSee /docs/b.md\nFooter\n"),
    ("before/docs/b.md", "# B\nB 1\nFooter\n"),
    ("before/docs/c.md", "# C\n\nC 1\nC 2\nC 3\nSee /docs/a.md\nFooter\n"),
    ("before/docs/d.md", "# D\nD 1\nD 2\nD 2\nFooter\n"),
    ("before/docs/fax.md", "# Fax\nFax 1\nFax 2\nFax 3\nFooter\n"),
    ("after/guides/a.md", "# A\nA 1\nA 2\nSee /guides/b.md\nFooter\n"),
    ("after/guides/b.md", "# B\nB 1\nFooter\n"),
    ("after/guides/c.md", "# C\n\nC 1\nC 2\nC 3\nSee /guides/a.md\nFooter\n"),
    ("after/guides/the d.md", "D 2\r\n\r\n \tD 1 \r\nFooter\r\n# D"),
  ]
  with_survey(files, page_count: 5, () => {
    stdout = """
      5 pages surveyed: 0 stayed put, 4 moved, 1 vanished, 0 with several possible successors.

      Redirects (the longest matching prefix wins):
        /docs/ -> /guides/
        /docs/d.md -> /guides/the%20d.md

      Vanished:
        /docs/fax.md

      Moved and edited:
        /docs/a.md -> /guides/a.md (3 of 4 lines)
        /docs/c.md -> /guides/c.md (4 of 5 lines)
        /docs/d.md -> /guides/the%20d.md (3 of 3 lines)

      """
    expect run_command("compare after saved") == CommandResult { stdout }
  })
}

test "a page isn't found if it's short, half rewritten, a template or a duplicate" with scenarios {
  files: Files = [
    ("before/half.md", "Half 1\nHalf 2\nHalf 3\nHalf 4\nHalf 5\nHalf 6\n"),
    ("before/most.md", "Most 1\nMost 2\nMost 3\nMost 4\nMost 5\nMost 6\nMost 7\n"),
    ("before/short.md", "Short 1\nShort 2\n"),
    ("before/form.md", "Template 1\nTemplate 2\nTemplate 3\nTemplate 4\nForm 1\n"),
    ("before/home.md", "Template 1\nTemplate 2\nTemplate 3\nTemplate 4\nHome\n"),
    ("before/twin1.md", "Twin 1\nTwin 2\nTwin 3\nTwin 4\n"),
    ("before/twin2.md", "Twin 1\nTwin 2\nTwin 3\nTwin 4\n"),
    ("after/half2.md", "Half 1\nHalf 2\nHalf 3\nHalf 3\n"),
    (
      "after/most2.md",
      "Most 1\nMost 2\nMost 3\nMost 4\nAdded 1\nAdded 2\nAdded 3\nAdded 4\nAdded 5\nAdded 6\n",
    ),
    ("after/short2.md", "Short 1\nShort 2\nMore\n"),
    ("after/form2.md", "Template 1\nTemplate 2\nTemplate 3\nTemplate 4\nForm 1\nMore\n"),
    ("after/home.md", "Template 1\nTemplate 2\nTemplate 3\nTemplate 4\nHome\n"),
    ("after/twin3.md", "Twin 1\nTwin 2\nTwin 3\nTwin 4\nTwin 5\n"),
  ]
  with_survey(files, page_count: 7, () => {
    stdout = """
      7 pages surveyed: 1 stayed put, 1 moved, 5 vanished, 0 with several possible successors.

      Redirects (the longest matching prefix wins):
        /most.md -> /most2.md

      Vanished:
        /form.md
        /half.md
        /short.md
        /twin1.md
        /twin2.md

      Moved and edited:
        /most.md -> /most2.md (4 of 7 lines)

      """
    expect run_command("compare after saved") == CommandResult { stdout }
  })
}

test "pages can be merged, forked or replaced by a stub" with scenarios {
  files: Files = [
    ("before/exact.md", "Exact 1\nExact 2\nExact 3\n"),
    ("before/faq.md", "FAQ 1\nFAQ 2\nFAQ 3\n"),
    ("before/fork.md", "Fork 1\nFork 2\nFork 3\nFork 4\n"),
    ("before/help.md", "Help 1\nHelp 2\nHelp 3\n"),
    ("before/live.md", "Live 1\nLive 2\nLive 3\nLive 4\n"),
    ("before/stub.md", "Stub 1\nStub 2\nStub 3\n"),
    ("before/tips.md", "Tips 1\nTips 2\nTips 3\nTips 4\n"),
    ("after/exact2.md", "Exact 1\nExact 2\nExact 3\n"),
    ("after/exact3.md", "Exact 1\nExact 2\nExact 3\nExact 4\n"),
    ("after/help.md", "Help 1\nHelp 2\nHelp 3\nFAQ 1\nFAQ 2\nFAQ 3\nTips 1\nTips 2\nTips 3\n"),
    ("after/fork1.md", "Fork 1\nFork 2\nFork 3\n"),
    ("after/fork2.md", "Fork 1\nFork 2\nFork 3\nFork 4\nFork 5\n"),
    ("after/live.md", "Live 1\nLive 2\nLive 3\n"),
    ("after/live2.md", "Live 1\nLive 2\nLive 3\nLive 4\nLive 5\n"),
    ("after/stub.md", "This page has moved.\n"),
    ("after/stub2.md", "Stub 1\nStub 2\nStub 3\nStub 4\n"),
  ]
  with_survey(files, page_count: 7, () => {
    stdout = """
      7 pages surveyed: 2 stayed put, 3 moved, 0 vanished, 2 with several possible successors.

      Redirects (the longest matching prefix wins):
        /exact.md -> /exact2.md
        /faq.md -> /help.md
        /tips.md -> /help.md

      Several possible successors:
        /fork.md
          may be /fork1.md
          may be /fork2.md
        /stub.md (a different file is there now)
          may be /stub2.md

      Moved and edited:
        /faq.md -> /help.md (3 of 3 lines)
        /tips.md -> /help.md (3 of 4 lines)

      """
    expect run_command("compare after saved") == CommandResult { stdout }
  })
}

test "the table covers pages that were found by their lines, and doesn't list them" with scenarios {
  files: Files = [
    ("before/hr/leave.md", "leave 1\nleave 2\nleave 3\nSee /hr/\n"),
    ("before/hr/pay.md", "pay 1\npay 2\npay 3\nSee /hr/\n"),
    ("before/hr/travel.md", "travel 1\ntravel 2\ntravel 3\nSee /hr/\n"),
    ("before/hr/visa.md", "visa 1\nvisa 2\nvisa 3\nSee /hr/\n"),
    ("before/hr/index.md", "index 1\nindex 2\nindex 3\nSee /hr/\n"),
    ("after/people/leave.md", "leave 1\nleave 2\nleave 3\nSee /people/\n"),
    ("after/people/pay.md", "pay 1\npay 2\npay 3\nSee /people/\n"),
    ("after/people/travel.md", "travel 1\ntravel 2\ntravel 3\nSee /people/\n"),
    ("after/people/visa.md", "visa 1\nvisa 2\nvisa 3\nSee /people/\n"),
    ("after/people/pay.md.bak", "pay 1\npay 2\npay 3\nSee /hr/\n"),
    ("after/hr/index.md", "index 1\nindex 2\nindex 3\nSee /people/\n"),
  ]
  with_survey(files, page_count: 5, () => {
    stderr =
      "5 pages surveyed: 1 stayed put, 4 moved, 0 vanished, 0 with several possible successors.\n"
    expect run_command("compare after saved --table")
      == CommandResult { stdout: "/hr/\t/people/\n/hr/index.md\t/hr/index.md\n", stderr }
  })
}

test "stubs that were written don't go to the one that wasn't" with scenarios {
  files: Files = [
    ("before/docs/a.md", "A\n"),
    ("before/docs/b.md", "B\n"),
    ("before/docs/c.md", "C\n"),
    ("before/docs/fax.md", "Coming soon\n"),
    ("before/docs/leave.md", "Coming soon\n"),
    ("before/docs/pay.md", "Coming soon\n"),
    ("after/guides/a.md", "A\n"),
    ("after/guides/b.md", "B\n"),
    ("after/guides/c.md", "C\n"),
    ("after/guides/fax.md", "Coming soon\n"),
    ("after/guides/leave.md", "Leave\n"),
    ("after/guides/pay.md", "Pay\n"),
  ]
  with_survey(files, page_count: 6, () => {
    stdout = """
      6 pages surveyed: 0 stayed put, 4 moved, 0 vanished, 2 with several possible successors.

      Redirects (the longest matching prefix wins):
        /docs/ -> /guides/
        /docs/leave.md stays
        /docs/pay.md stays

      Several possible successors:
        /docs/leave.md
        /docs/pay.md
          may be /guides/fax.md

      """
    expect run_command("compare after saved") == CommandResult { stdout }
  })
}

test "a duplicate only moves by its contents if it has some, and keeps its name" with scenarios {
  files: Files = [
    ("before/hr/p.md", "Policy\n"),
    ("before/it/p.md", "Policy\n"),
    ("before/legal/policy.md", "Policy\n"),
    ("before/only.md", "Only\n"),
    ("before/print/only.md", "Only\n"),
    ("before/a/_index.md", ""),
    ("before/b/_index.md", ""),
    ("after/shared/p.md", "Policy\n"),
    ("after/single.md", "Only\n"),
    ("after/print/only.md", "Only\n"),
    ("after/a/_index.md", ""),
    ("after/c/_index.md", ""),
  ]
  with_survey(files, page_count: 7, () => {
    stdout = """
      7 pages surveyed: 2 stayed put, 2 moved, 0 vanished, 3 with several possible successors.

      Redirects (the longest matching prefix wins):
        /hr/p.md -> /shared/p.md
        /it/p.md -> /shared/p.md

      Several possible successors:
        /b/_index.md
          may be /c/_index.md
        /legal/policy.md
          may be /shared/p.md
        /only.md
          may be /single.md

      """
    expect run_command("compare after saved") == CommandResult { stdout }

    // A skipped copy doesn't make a page a duplicate.
    expect run_command("compare after saved --skip /print/ --table") == CommandResult {
      stdout: "/hr/p.md\t/shared/p.md\n/it/p.md\t/shared/p.md\n/only.md\t/single.md\n",
      stderr: "6 pages surveyed: 1 stayed put, 3 moved, 0 vanished, "
        + "2 with several possible successors.\n",
    }
  })
}

test "a duplicate under another name has displaced no page" with scenarios {
  files: Files = [
    ("before/x.md", "TODO\n"),
    ("before/y.md", "TODO\n"),
    ("before/home.md", "Home\n"),
    ("before/fax.md", "Fax\n"),
    ("after/y.md", "TODO\n"),
    ("after/home.md", "TODO\n"),
    ("after/old/home.md", "Home\n"),
    ("after/phone.md", "Fax\n"),
  ]
  with_survey(files, page_count: 4, () => {
    stdout = """
      4 pages surveyed: 1 stayed put, 1 moved, 0 vanished, 2 with several possible successors.

      Redirects (the longest matching prefix wins):
        /fax.md -> /phone.md

      Several possible successors:
        /home.md (a different file is there now)
          may be /old/home.md
        /x.md
          may be /home.md

      """
    expect run_command("compare after saved") == CommandResult { stdout }
  })
}

// A version that didn't record lines saved this, of the pages in the test's before/.
const survey_without_lines: [u8] = embed "golden/no-lines.survey"

test "an earlier survey gives the answers that it always did" with scenarios {
  files: Files = [
    ("before/docs/a.md", "A 1\nA 2\nA 3\nSee /docs/\n"),
    ("before/docs/b.md", "B 1\nB 2\nB 3\n"),
    ("before/home.md", "Home 1\nHome 2\nHome 3\n"),
    ("after/guides/a.md", "A 1\nA 2\nA 3\nSee /guides/\n"),
    ("after/guides/b.md", "B 1\nB 2\nB 3\n"),
    ("after/home.md", "Welcome\n"),
    ("after/about.md", "Home 1\nHome 2\nHome 3\nHome 4\n"),
    ("earlier", survey_without_lines),
  ]
  with_survey(files, page_count: 3, () => {
    stdout = """
      3 pages surveyed: 1 stayed put, 1 moved, 1 vanished, 0 with several possible successors.

      Redirects (the longest matching prefix wins):
        /docs/b.md -> /guides/b.md

      Vanished:
        /docs/a.md

      """
    expect run_command("compare after earlier") == CommandResult { stdout }

    // Today's survey of the same pages has their lines.
    expect run_command("compare after saved").stdout.lines()[0]
      == "3 pages surveyed: 0 stayed put, 2 moved, 0 vanished, 1 with several possible successors."
  })
}

test "a page that went to a skipped trash has vanished" with scenarios {
  files: Files = [
    ("before/docs/a.md", "A\n"),
    ("before/docs/b.md", "B\n"),
    ("before/docs/c.md", "C\n"),
    ("before/docs/fax.md", "Fax\n"),
    ("before/trash/back.md", "Back\n"),
    ("before/trash/old.md", "Old\n"),
    ("before/trashcan/k.md", "K\n"),
    ("after/back.md", "Back\n"),
    ("after/guides/a.md", "A\n"),
    ("after/guides/b.md", "B\n"),
    ("after/guides/c.md", "C\n"),
    ("after/trash/2026/c.md", "C\n"),
    ("after/trash/fax.md", "Fax\n"),
    ("after/trashcan/k.md", "K\n"),
  ]
  with_survey(files, page_count: 7, () => {
    stdout = """
      5 pages surveyed: 1 stayed put, 3 moved, 1 vanished, 0 with several possible successors.

      Redirects (the longest matching prefix wins):
        /docs/ -> /guides/

      Vanished:
        /docs/fax.md

      """
    expect run_command("compare after saved --skip /trash/") == CommandResult { stdout }

    // None of these covers a page.
    for folder in ["/nowhere/", "/%74rash/", "/./trash/", "/trash/fax.md/", "//"] {
      expect run_command("compare after saved --skip {folder} --table") == CommandResult {
        stdout: "/docs/\t/guides/\n/docs/fax.md\t/trash/fax.md\n/trash/back.md\t/back.md\n",
        stderr: "7 pages surveyed: 1 stayed put, 4 moved, 1 vanished, "
          + "1 with several possible successors.\n",
      }
    }
  })
}

test "a line is a page's own if only skipped copies shared it" with scenarios {
  files: Files = [
    ("before/bins.md", "Bins\n"),
    ("before/hr/leave.md", "leave 1\nleave 2\nleave 3\nSee /hr/\n"),
    ("before/hr/pay.md", "pay 1\npay 2\npay 3\nSee /hr/\n"),
    ("before/hr/visa.md", "visa 1\nvisa 2\nvisa 3\nSee /hr/\n"),
    ("before/print view/hr/leave.md", "Printable\nleave 1\nleave 2\nleave 3\nSee /hr/\n"),
    ("before/print view/hr/pay.md", "Printable\npay 1\npay 2\npay 3\nSee /hr/\n"),
    ("before/print view/hr/visa.md", "Printable\nvisa 1\nvisa 2\nvisa 3\nSee /hr/\n"),
    ("after/office/trash/bins.md", "Bins\n"),
    ("after/people/leave.md", "leave 1\nleave 2\nleave 3\nSee /people/\n"),
    ("after/people/pay.md", "pay 1\npay 2\npay 3\nSee /people/\n"),
    ("after/print view/people/leave.md", "Printable\nleave 1\nleave 2\nleave 3\nSee /people/\n"),
    ("after/print view/people/pay.md", "Printable\npay 1\npay 2\npay 3\nSee /people/\n"),
    ("after/trash/visa.md", "visa 1\nvisa 2\nvisa 3\nSee /people/\n"),
  ]
  with_survey(files, page_count: 7, () => {
    stdout = """
      4 pages surveyed: 0 stayed put, 3 moved, 1 vanished, 0 with several possible successors.

      Redirects (the longest matching prefix wins):
        /bins.md -> /office/trash/bins.md
        /hr/ -> /people/

      Vanished:
        /hr/visa.md

      Moved and edited:
        /hr/leave.md -> /people/leave.md (3 of 3 lines)
        /hr/pay.md -> /people/pay.md (3 of 3 lines)

      """
    expect run_command("compare after saved --skip /trash/ --skip '/print view/'")
      == CommandResult { stdout }

    rules = "/bins.md\t/office/trash/bins.md\n/hr/\t/people/\n/hr/visa.md\t/trash/visa.md\n"
    stderr =
      "4 pages surveyed: 0 stayed put, 4 moved, 0 vanished, 0 with several possible successors.\n"
    expect run_command("compare after saved --table --skip '/print view/hr/' --skip '/print view/'")
      == CommandResult { stdout: rules, stderr }
  })
}

test "--skip only takes the address of a folder below the top" with scenarios {
  with_site(() => {
    expect run_command("survey kb saved --skip /docs/").exit_code == 2
    expect run_command("survey kb saved").exit_code == 0
    for value in ["/trash", "trash/", "trash", "/", "''", "", "/trash/ --skip /"] {
      ended = run_command("compare kb saved --skip {value}")
      expect ended.exit_code == 2 and ended.stdout == ""
      expect ended.stderr.lines()[0].contains("--skip")
    }
  })
}

type Subfolder = Folder where it is not :top

fn skip_options(folders: [Subfolder]) -> Text {
  folders.map(folder => "--skip {folder.path}").join(" ")
}

fn emptied(site: Site, folders: [Subfolder]) -> Site {
  ids = site.ids.filter((address, _) => folders.all(folder => not address.starts_with(folder.path)))
  Site { ..site, ids }
}

// What a report says of the pages' fates, less anything about the table.
fn fates_in(report: Str) -> List<Text> {
  report.split_text("\n\n")
    .filter(block => not block.starts_with("Redirects"))
    .flat_map(block => block.lines().map(line => copy line.cut_text(" (a folder's rule").0))
}

fn table_in(report: Str) -> Table { read_table(lines_under("Redirects", report)) }

test "other pages fare as if the skipped folders were empty, and no reader is misled" (
  reshuffle: Reshuffle,
  folders: [Subfolder; 2],
) with Fs, Disk, FileInfo, FileControl = FakeDisk.new() {
  (before, after) = reshuffle.play()
  (rest_before, rest_after) = (emptied(before, folders), emptied(after, folders))
  before.write_to_disk()
  expect run_main("survey kb whole").exit_code == 0
  rest_before.write_to_disk()
  expect run_main("survey kb rest").exit_code == 0

  after.write_to_disk()
  reported = run_main("compare kb whole {skip_options(folders)}")
  rest_after.write_to_disk()
  expected = run_main("compare kb rest")
  expect reported.exit_code == 0 and expected.exit_code == 0
  expect fates_in(reported.stdout) == fates_in(expected.stdout)
  expect run_main("compare kb rest {skip_options(folders)}") == expected

  served = table_in(reported.stdout)
  expect_warning(reported.stdout, served, after)

  plain = table_in(expected.stdout)
  unmatched = (
    lines_under("Vanished", expected.stdout) + lines_under("Several", expected.stdout)
  ).map(line => read_address(line))
  for address, id in before.ids {
    destination = served.resolve(address)
    if rest_before.ids.has(address) and not unmatched.has(address) {
      expect destination == plain.resolve(address)
    } else if destination != address and after.ids.get(destination) is some(now) {
      if rest_before.ids.has(address) {
        expect rest_after.ids.has(destination)
      } else {
        expect now == id or after.texts[now] == before.texts[id]
      }
    }
  }
}
