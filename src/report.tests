import ./samples { file, tree }

fn report_on(before: Pages, after: Pages) -> Text {
  full_text(plan.make_plan(before, after), after)
}

test "with no pages there's only a summary" {
  expect report_on(tree([]), tree([]))
    == "0 pages surveyed: 0 stayed put, 0 moved, 0 vanished, 0 with several possible successors.\n"
}

test "the report lists every page that needs an editor" {
  before = tree([
    ("/a/1", file(1, "1")),
    ("/a/2", file(2, "2")),
    ("/a/stub", file(3, "stub")),
    ("/stub", file(4, "stub")),
    ("/gone", file(5, "gone")),
    ("/draft", file(6, "draft")),
    ("/final", file(7, "final")),
    ("/archive", file(8, "archive")),
    ("/saved", file(9, "saved")),
  ])
  after = tree([
    ("/b/1", file(1, "1")),
    ("/b/2", file(2, "2")),
    ("/b/stub", file(13, "stub")),
    ("/c/stub", file(14, "stub")),
    ("/final", file(6, "draft")),
    ("/archive", file(7, "final")),
    ("/saved", file(19, "edited")),
    ("/saved~", file(9, "saved")),
  ])
  expect report_on(before, after) == """
    9 pages surveyed: 0 stayed put, 4 moved, 2 vanished, 3 with several possible successors.

    Redirects (the longest matching prefix wins):
      /a/ -> /b/
      /draft -> /final
      /final -> /archive

    Vanished:
      /archive (another page took its address)
      /gone

    Several possible successors:
      /a/stub (a folder's rule takes it to /b/stub)
      /stub
        may be /b/stub
        may be /c/stub
      /saved (a different file is there now)
        may be /saved~

    Redirected, though another page now has the address:
      /final

    """
}

expect escaped("/café/a b\t\n%?#.md") == "/café/a%20b%09%0A%25%3F%23.md"
expect escaped(['/', 0xff, 0x1b]) == "/%FF%1B"

test "any address can be read back from its one column" (address: List<u8>) {
  text = escaped(address)
  expect text.bytes.percent_decode() == address
  expect text.bytes.all(byte => byte > ' ')
}
