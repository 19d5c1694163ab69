// The warning of redirected addresses that have a page now.
import system { FakeDisk }
import unix { FileControl, FileInfo }
import server/scenarios { CommandResult, run_command }
import ../main { Files, expect_warning, run_main, with_survey }
import ../printouts { read_table }
import ../reshuffles { Reshuffle }

test "the table comes with a warning of the pages that it hides" with scenarios {
  files: Files = [
    ("before/now/x.md", "Version 1 of x.md\n"),
    ("before/now/y z.md", "Version 1 of y z.md\n"),
    ("before/next/x.md", "Version 2 of x.md\n"),
    ("before/next/y z.md", "Version 2 of y z.md\n"),
    ("after/old/x.md", "Version 1 of x.md\n"),
    ("after/old/y z.md", "Version 1 of y z.md\n"),
    ("after/now/x.md", "Version 2 of x.md\n"),
    ("after/now/y z.md", "Version 2 of y z.md\n"),
  ]
  with_survey(files, page_count: 4, () => {
    stderr = """
      4 pages surveyed: 0 stayed put, 4 moved, 0 vanished, 0 with several possible successors.

      Redirected, though another page now has the address:
        /now/x.md
        /now/y%20z.md

      """
    expect run_command("compare after saved --table")
      == CommandResult { stdout: "/next/\t/now/\n/now/\t/old/\n", stderr }
  })
}

test "with --table or without, I'm told of just the live pages that are redirected" (
  reshuffle: Reshuffle,
) with Fs, Disk, FileInfo, FileControl = FakeDisk.new() {
  (before, after) = reshuffle.play()
  before.write_to_disk()
  expect run_main("survey kb saved").exit_code == 0
  after.write_to_disk()
  reported = run_main("compare kb saved")
  tabled = run_main("compare kb saved --table")
  expect reported.exit_code == 0 and tabled.exit_code == 0

  served = read_table(tabled.stdout.lines().map(line => copy line))
  for printed in [reported.stdout, tabled.stderr] { expect_warning(printed, served, after) }
}
