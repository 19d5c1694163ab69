// Runs the real main on a simulated machine, for the tests in end_to_end/.
import system { FakeEnv, FakeStdout }
import unix { FakeStderr, Stderr }
import server/scenarios { CommandResult, run_command }
import ./printouts { lines_under, read_address }
import ./redirects { Table }
import ./reshuffles { Site }

// Each file's path and contents.
pub type Files = List<(Str, [u8])>

// Runs a scene on a machine that has these files, once before/ has been surveyed as `saved`.
pub fn with_survey(files: Files, page_count: Int, scene: fn()) {
  scenarios.run(main, autostart: false, files: files, () => {
    expect run_command("survey before saved")
      == CommandResult { stdout: "Surveyed {page_count.with_noun("page", "pages")}.\n" }
    scene()
  })
}

pub fn with_site(scene: fn()) {
  files: Files = [
    ("kb/index.md", "welcome"),
    ("kb/docs/a.md", "a"),
    ("kb/docs/b.md", "b"),
    ("kb/docs/c.md", "c"),
    ("other/index.md", "other"),
  ]
  scenarios.run(main, autostart: false, files: files, scene)
}

// Runs main on the test's own fake disk.
pub fn run_main(arguments: Str) -> CommandResult {
  with Stdout, Console = FakeStdout.new(),
      Stderr = FakeStderr {},
      Env = FakeEnv {
        arguments: arguments.words().map(word => copy word),
        trusts_arguments: true,
      } {
    exit_code = main()
    CommandResult { exit_code, stdout: Stdout.out.utf8_lossy(), stderr: Stderr.bytes.utf8_lossy() }
  }
}

pub fn refused(message: Str) -> CommandResult {
  CommandResult { exit_code: 1, stderr: "reshuffle: {message}\n" }
}

// What was printed has to warn of just those of the site's pages that the table redirects.
pub fn expect_warning(printed: Str, served: Table, site: Site) {
  hidden = site.ids.keys().filter(address => served.resolve(address) != address).sorted()
  expect lines_under("Redirected,", printed).map(line => read_address(line)) == hidden
}
