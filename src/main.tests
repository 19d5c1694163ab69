// These tests run the real main on a simulated machine.
import server/scenarios {
  CommandResult, check_all_or_nothing, check_concurrent, read_file, read_file_bytes, run_command,
}

fn with_site(scene: fn()) {
  files: List<(Str, [u8])> = [
    ("kb/index.md", "welcome"),
    ("kb/docs/a.md", "a"),
    ("kb/docs/b.md", "b"),
    ("kb/docs/c.md", "c"),
    ("other/index.md", "other"),
  ]
  scenarios.run(main, autostart: false, files: files, scene)
}

fn refused(message: Str) -> CommandResult {
  CommandResult { exit_code: 1, stderr: "reshuffle: {message}\n" }
}

test "a survey records every page" with scenarios {
  with_site(() => {
    expect run_command("survey kb saved") == CommandResult { stdout: "Surveyed 4 pages.\n" }
    saved = read_file_bytes("saved") else panic("nothing was saved")
    expect survey.decode(saved).keys().map(address => address.utf8_lossy())
      == ["/docs/a.md", "/docs/b.md", "/docs/c.md", "/index.md"]
  })
}

test "a survey replaces nothing, and stays out of the knowledge base" with scenarios {
  with_site(() => {
    expect run_command("survey kb other/index.md")
      == refused(`"other/index.md" already exists, and a survey never replaces a file`)
    expect read_file("other/index.md") == "other"
    expect run_command("survey kb kb/docs/saved")
      == refused(`"kb/docs/saved" is inside the knowledge base, so choose a place outside it`)
    expect run_command("survey nowhere saved") == refused("\"nowhere\": no such file or folder")
    expect read_file("saved") is none
  })
}

test "whatever fails, a survey is saved whole or not at all" with scenarios {
  with_site(() => check_all_or_nothing("survey kb saved"))
}

test "of two surveys at once under one name, only one is saved" with scenarios {
  with_site(() => check_concurrent("survey kb saved", "survey other saved"))
}

test "a wrong command line exits with 2" with scenarios {
  with_site(() => {
    expect run_command("survey kb").exit_code == 2
    expect run_command("--help").stdout.contains("usage")
  })
}
