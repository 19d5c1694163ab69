// Pages that got new files and new contents are found by their lines.
import server/scenarios { CommandResult, run_command }
import ../main { Files, with_survey }

test "pages whose links were mended are found by their lines" with scenarios {
  files: Files = [
    ("before/docs/a.md", "# A\nA 1\nA 2\nSee /docs/b.md\nFooter\n"),
    ("before/docs/b.md", "# B\nB 1\nFooter\n"),
    ("before/docs/c.md", "# C\n\nC 1\nC 2\nC 3\nSee /docs/a.md\nFooter\n"),
    ("before/docs/d.md", "# D\nD 1\nD 2\nD 2\nFooter\n"),
    ("before/docs/fax.md", "# Fax\nFax 1\nFax 2\nFax 3\nFooter\n"),
    ("after/guides/a.md", "# A\nA 1\nA 2\nSee /guides/b.md\nFooter\n"),
    ("after/guides/b.md", "# B\nB 1\nFooter\n"),
    ("after/guides/c.md", "# C\n\nC 1\nC 2\nC 3\nSee /guides/a.md\nFooter\n"),
    ("after/guides/the d.md", "D 2\r\n\r\n \tD 1 \r\nFooter\r\n# D"),
  ]
  with_survey(files, page_count: 5, () => {
    stdout = """
      5 pages surveyed: 0 stayed put, 4 moved, 1 vanished, 0 with several possible successors.

      Redirects (the longest matching prefix wins):
        /docs/ -> /guides/
        /docs/d.md -> /guides/the%20d.md

      Vanished:
        /docs/fax.md

      Moved and edited:
        /docs/a.md -> /guides/a.md (3 of 4 lines)
        /docs/c.md -> /guides/c.md (4 of 5 lines)
        /docs/d.md -> /guides/the%20d.md (3 of 3 lines)

      """
    expect run_command("compare after saved") == CommandResult { stdout }
  })
}

test "a page isn't found if it's short, half rewritten, a template or a duplicate" with scenarios {
  files: Files = [
    ("before/half.md", "Half 1\nHalf 2\nHalf 3\nHalf 4\nHalf 5\nHalf 6\n"),
    ("before/most.md", "Most 1\nMost 2\nMost 3\nMost 4\nMost 5\nMost 6\nMost 7\n"),
    ("before/short.md", "Short 1\nShort 2\n"),
    ("before/form.md", "Template 1\nTemplate 2\nTemplate 3\nTemplate 4\nForm 1\n"),
    ("before/home.md", "Template 1\nTemplate 2\nTemplate 3\nTemplate 4\nHome\n"),
    ("before/twin1.md", "Twin 1\nTwin 2\nTwin 3\nTwin 4\n"),
    ("before/twin2.md", "Twin 1\nTwin 2\nTwin 3\nTwin 4\n"),
    ("after/half2.md", "Half 1\nHalf 2\nHalf 3\nHalf 3\n"),
    (
      "after/most2.md",
      "Most 1\nMost 2\nMost 3\nMost 4\nAdded 1\nAdded 2\nAdded 3\nAdded 4\nAdded 5\nAdded 6\n",
    ),
    ("after/short2.md", "Short 1\nShort 2\nMore\n"),
    ("after/form2.md", "Template 1\nTemplate 2\nTemplate 3\nTemplate 4\nForm 1\nMore\n"),
    ("after/home.md", "Template 1\nTemplate 2\nTemplate 3\nTemplate 4\nHome\n"),
    ("after/twin3.md", "Twin 1\nTwin 2\nTwin 3\nTwin 4\nTwin 5\n"),
  ]
  with_survey(files, page_count: 7, () => {
    stdout = """
      7 pages surveyed: 1 stayed put, 1 moved, 5 vanished, 0 with several possible successors.

      Redirects (the longest matching prefix wins):
        /most.md -> /most2.md

      Vanished:
        /form.md
        /half.md
        /short.md
        /twin1.md
        /twin2.md

      Moved and edited:
        /most.md -> /most2.md (4 of 7 lines)

      """
    expect run_command("compare after saved") == CommandResult { stdout }
  })
}

test "pages can be merged, forked or replaced by a stub" with scenarios {
  files: Files = [
    ("before/exact.md", "Exact 1\nExact 2\nExact 3\n"),
    ("before/faq.md", "FAQ 1\nFAQ 2\nFAQ 3\n"),
    ("before/fork.md", "Fork 1\nFork 2\nFork 3\nFork 4\n"),
    ("before/help.md", "Help 1\nHelp 2\nHelp 3\n"),
    ("before/live.md", "Live 1\nLive 2\nLive 3\nLive 4\n"),
    ("before/stub.md", "Stub 1\nStub 2\nStub 3\n"),
    ("before/tips.md", "Tips 1\nTips 2\nTips 3\nTips 4\n"),
    ("after/exact2.md", "Exact 1\nExact 2\nExact 3\n"),
    ("after/exact3.md", "Exact 1\nExact 2\nExact 3\nExact 4\n"),
    ("after/help.md", "Help 1\nHelp 2\nHelp 3\nFAQ 1\nFAQ 2\nFAQ 3\nTips 1\nTips 2\nTips 3\n"),
    ("after/fork1.md", "Fork 1\nFork 2\nFork 3\n"),
    ("after/fork2.md", "Fork 1\nFork 2\nFork 3\nFork 4\nFork 5\n"),
    ("after/live.md", "Live 1\nLive 2\nLive 3\n"),
    ("after/live2.md", "Live 1\nLive 2\nLive 3\nLive 4\nLive 5\n"),
    ("after/stub.md", "This page has moved.\n"),
    ("after/stub2.md", "Stub 1\nStub 2\nStub 3\nStub 4\n"),
  ]
  with_survey(files, page_count: 7, () => {
    stdout = """
      7 pages surveyed: 2 stayed put, 3 moved, 0 vanished, 2 with several possible successors.

      Redirects (the longest matching prefix wins):
        /exact.md -> /exact2.md
        /faq.md -> /help.md
        /tips.md -> /help.md

      Several possible successors:
        /fork.md
          may be /fork1.md
          may be /fork2.md
        /stub.md (a different file is there now)
          may be /stub2.md

      Moved and edited:
        /faq.md -> /help.md (3 of 3 lines)
        /tips.md -> /help.md (3 of 4 lines)

      """
    expect run_command("compare after saved") == CommandResult { stdout }
  })
}

test "the table covers pages that were found by their lines, and doesn't list them" with scenarios {
  files: Files = [
    ("before/hr/leave.md", "leave 1\nleave 2\nleave 3\nSee /hr/\n"),
    ("before/hr/pay.md", "pay 1\npay 2\npay 3\nSee /hr/\n"),
    ("before/hr/travel.md", "travel 1\ntravel 2\ntravel 3\nSee /hr/\n"),
    ("before/hr/visa.md", "visa 1\nvisa 2\nvisa 3\nSee /hr/\n"),
    ("before/hr/index.md", "index 1\nindex 2\nindex 3\nSee /hr/\n"),
    ("after/people/leave.md", "leave 1\nleave 2\nleave 3\nSee /people/\n"),
    ("after/people/pay.md", "pay 1\npay 2\npay 3\nSee /people/\n"),
    ("after/people/travel.md", "travel 1\ntravel 2\ntravel 3\nSee /people/\n"),
    ("after/people/visa.md", "visa 1\nvisa 2\nvisa 3\nSee /people/\n"),
    ("after/people/pay.md.bak", "pay 1\npay 2\npay 3\nSee /hr/\n"),
    ("after/hr/index.md", "index 1\nindex 2\nindex 3\nSee /people/\n"),
  ]
  with_survey(files, page_count: 5, () => {
    stderr =
      "5 pages surveyed: 1 stayed put, 4 moved, 0 vanished, 0 with several possible successors.\n"
    expect run_command("compare after saved --table")
      == CommandResult { stdout: "/hr/\t/people/\n/hr/index.md\t/hr/index.md\n", stderr }
  })
}
