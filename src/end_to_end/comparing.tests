// What `compare` prints, which surveys it reads, and when it refuses.
import server/scenarios { CommandResult, read_file_bytes, remove_file, run_command, write_file }
import ../main { Files, refused, with_site, with_survey }

// A version that didn't record lines saved this, of the pages in the test's before/.
const survey_without_lines: [u8] = embed "../golden/no-lines.survey"

// Surveys the site, and then moves its folder by copying.
fn survey_and_reshuffle() {
  expect run_command("survey kb saved").exit_code == 0
  for name in ["a", "b", "c"] {
    write_file("kb/guides/{name}.md", name)
    remove_file("kb/docs/{name}.md")
  }

  remove_file("kb/index.md")
  write_file("kb/docs/new.md", "new")
}

test "a comparison prints the report, or the table alone" with scenarios {
  with_site(() => {
    survey_and_reshuffle()
    summary =
      "4 pages surveyed: 0 stayed put, 3 moved, 1 vanished, 0 with several possible successors.\n"
    rest = """

      Redirects (the longest matching prefix wins):
        /docs/ -> /guides/
        /docs/new.md stays

      Vanished:
        /index.md

      """
    expect run_command("compare kb saved") == CommandResult { stdout: summary + rest }
    expect run_command("compare kb saved --table")
      == CommandResult { stdout: "/docs/\t/guides/\n/docs/new.md\t/docs/new.md\n", stderr: summary }
  })
}

test "hidden files and odd names are pages, and version control's files aren't" with scenarios {
  files: Files = [
    ("before/.hg/store", "History\n"),
    ("before/q&a 100%/a.md", "A\n"),
    ("before/q&a 100%/.hidden", "Hidden\n"),
    ("before/q&a 100%/form.md", "Form\n"),
    ("before/why?#1.md", "Why\n"),
    ("before/draft.md", "Draft\n"),
    ("before/final.md", "Final\n"),
    ("after/.hg/store", "A\n"),
    ("after/faq/a.md", "A\n"),
    ("after/faq/.hidden", "Hidden\n"),
    ("after/faq/form.md", "Form\n"),
    ("after/hr/form.md", "Form\n"),
    ("after/café.md", "Why\n"),
    ("after/final.md", "Draft\n"),
  ]
  with_survey(files, page_count: 6, () => {
    stdout = """
      6 pages surveyed: 0 stayed put, 4 moved, 1 vanished, 1 with several possible successors.

      Redirects (the longest matching prefix wins):
        /draft.md -> /final.md
        /q&a%20100%25/ -> /faq/
        /why%3F%231.md -> /café.md

      Vanished:
        /final.md (another page took its address)

      Several possible successors:
        /q&a%20100%25/form.md (a folder's rule takes it to /faq/form.md)
          may be /faq/form.md
          may be /hr/form.md

      """
    expect run_command("compare after saved") == CommandResult { stdout }
  })
}

test "a comparison prints nothing without a sound survey and a folder" with scenarios {
  with_site(() => {
    survey_and_reshuffle()
    expect run_command("compare kb other/index.md") == refused("this isn't a survey")
    expect run_command("compare kb lost") == refused(`"lost": no such file or folder`)
    expect run_command("compare lost saved") == refused(`"lost": no such file or folder`)

    saved = read_file_bytes("saved") else panic("nothing was saved")
    write_file("saved", saved[..saved.size - 1])
    expect run_command("compare kb saved") == refused("the survey is damaged")
  })
}

test "an earlier survey gives the answers that it always did" with scenarios {
  files: Files = [
    ("before/docs/a.md", "A 1\nA 2\nA 3\nSee /docs/\n"),
    ("before/docs/b.md", "B 1\nB 2\nB 3\n"),
    ("before/home.md", "Home 1\nHome 2\nHome 3\n"),
    ("after/guides/a.md", "A 1\nA 2\nA 3\nSee /guides/\n"),
    ("after/guides/b.md", "B 1\nB 2\nB 3\n"),
    ("after/home.md", "Welcome\n"),
    ("after/about.md", "Home 1\nHome 2\nHome 3\nHome 4\n"),
    ("earlier", survey_without_lines),
  ]
  with_survey(files, page_count: 3, () => {
    stdout = """
      3 pages surveyed: 1 stayed put, 1 moved, 1 vanished, 0 with several possible successors.

      Redirects (the longest matching prefix wins):
        /docs/b.md -> /guides/b.md

      Vanished:
        /docs/a.md

      """
    expect run_command("compare after earlier") == CommandResult { stdout }

    // Today's survey of the same pages has their lines.
    expect run_command("compare after saved").stdout.lines()[0]
      == "3 pages surveyed: 0 stayed put, 2 moved, 0 vanished, 1 with several possible successors."
  })
}
