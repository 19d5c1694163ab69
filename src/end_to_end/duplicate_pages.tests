// Contents that several surveyed pages had are weaker evidence of a move.
import server/scenarios { CommandResult, run_command }
import ../main { Files, with_survey }

test "stubs that were written don't go to the one that wasn't" with scenarios {
  files: Files = [
    ("before/docs/a.md", "A\n"),
    ("before/docs/b.md", "B\n"),
    ("before/docs/c.md", "C\n"),
    ("before/docs/fax.md", "Coming soon\n"),
    ("before/docs/leave.md", "Coming soon\n"),
    ("before/docs/pay.md", "Coming soon\n"),
    ("after/guides/a.md", "A\n"),
    ("after/guides/b.md", "B\n"),
    ("after/guides/c.md", "C\n"),
    ("after/guides/fax.md", "Coming soon\n"),
    ("after/guides/leave.md", "Leave\n"),
    ("after/guides/pay.md", "Pay\n"),
  ]
  with_survey(files, page_count: 6, () => {
    stdout = """
      6 pages surveyed: 0 stayed put, 4 moved, 0 vanished, 2 with several possible successors.

      Redirects (the longest matching prefix wins):
        /docs/ -> /guides/
        /docs/leave.md stays
        /docs/pay.md stays

      Several possible successors:
        /docs/leave.md
        /docs/pay.md
          may be /guides/fax.md

      """
    expect run_command("compare after saved") == CommandResult { stdout }
  })
}

test "a duplicate only moves by its contents if it has some, and keeps its name" with scenarios {
  files: Files = [
    ("before/hr/p.md", "Policy\n"),
    ("before/it/p.md", "Policy\n"),
    ("before/legal/policy.md", "Policy\n"),
    ("before/only.md", "Only\n"),
    ("before/print/only.md", "Only\n"),
    ("before/a/_index.md", ""),
    ("before/b/_index.md", ""),
    ("after/shared/p.md", "Policy\n"),
    ("after/single.md", "Only\n"),
    ("after/print/only.md", "Only\n"),
    ("after/a/_index.md", ""),
    ("after/c/_index.md", ""),
  ]
  with_survey(files, page_count: 7, () => {
    stdout = """
      7 pages surveyed: 2 stayed put, 2 moved, 0 vanished, 3 with several possible successors.

      Redirects (the longest matching prefix wins):
        /hr/p.md -> /shared/p.md
        /it/p.md -> /shared/p.md

      Several possible successors:
        /b/_index.md
          may be /c/_index.md
        /legal/policy.md
          may be /shared/p.md
        /only.md
          may be /single.md

      """
    expect run_command("compare after saved") == CommandResult { stdout }

    // A skipped copy doesn't make a page a duplicate.
    expect run_command("compare after saved --skip /print/ --table") == CommandResult {
      stdout: "/hr/p.md\t/shared/p.md\n/it/p.md\t/shared/p.md\n/only.md\t/single.md\n",
      stderr: "6 pages surveyed: 1 stayed put, 3 moved, 0 vanished, "
        + "2 with several possible successors.\n",
    }
  })
}

test "a duplicate under another name has displaced no page" with scenarios {
  files: Files = [
    ("before/x.md", "TODO\n"),
    ("before/y.md", "TODO\n"),
    ("before/home.md", "Home\n"),
    ("before/fax.md", "Fax\n"),
    ("after/y.md", "TODO\n"),
    ("after/home.md", "TODO\n"),
    ("after/old/home.md", "Home\n"),
    ("after/phone.md", "Fax\n"),
  ]
  with_survey(files, page_count: 4, () => {
    stdout = """
      4 pages surveyed: 1 stayed put, 1 moved, 0 vanished, 2 with several possible successors.

      Redirects (the longest matching prefix wins):
        /fax.md -> /phone.md

      Several possible successors:
        /home.md (a different file is there now)
          may be /old/home.md
        /x.md
          may be /home.md

      """
    expect run_command("compare after saved") == CommandResult { stdout }
  })
}
