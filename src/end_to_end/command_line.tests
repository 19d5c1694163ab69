// Which arguments are taken.
import server/scenarios { run_command }
import ../main { with_site }

test "a wrong command line exits with 2" with scenarios {
  with_site(() => {
    expect run_command("survey kb").exit_code == 2
    expect run_command("--help").stdout.contains("usage")
  })
}

test "--skip only takes the address of a folder below the top" with scenarios {
  with_site(() => {
    expect run_command("survey kb saved --skip /docs/").exit_code == 2
    expect run_command("survey kb saved").exit_code == 0
    for value in ["/trash", "trash/", "trash", "/", "''", "", "/trash/ --skip /"] {
      ended = run_command("compare kb saved --skip {value}")
      expect ended.exit_code == 2 and ended.stdout == ""
      expect ended.stderr.lines()[0].contains("--skip")
    }
  })
}
