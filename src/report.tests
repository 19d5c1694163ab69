import ./printouts { lines_under, read_address, read_rules }
import ./reshuffles { Reshuffle }
import ./samples { file, lettered, link, tree }

fn report_on(before: Pages, after: Pages) -> Text {
  full_text(plan.make_plan(before, after), after)
}

test "with no pages there's only a summary" {
  expect report_on(tree([]), tree([]))
    == "0 pages surveyed: 0 stayed put, 0 moved, 0 vanished, 0 with several possible successors.\n"
}

test "the report lists every page that needs an editor" {
  before = tree([
    ("/a/1", file(1, "1")),
    ("/a/2", file(2, "2")),
    ("/a/stub", file(3, "stub")),
    ("/stub", file(4, "stub")),
    ("/gone", file(5, "gone")),
    ("/draft", file(6, "draft")),
    ("/final", file(7, "final")),
    ("/archive", file(8, "archive")),
    ("/saved", file(9, "saved")),
  ])
  after = tree([
    ("/b/1", file(1, "1")),
    ("/b/2", file(2, "2")),
    ("/b/stub", file(13, "stub")),
    ("/c/stub", file(14, "stub")),
    ("/final", file(6, "draft")),
    ("/archive", file(7, "final")),
    ("/saved", file(19, "edited")),
    ("/saved.old", file(9, "saved")),
  ])
  expect report_on(before, after) == """
    9 pages surveyed: 0 stayed put, 4 moved, 2 vanished, 3 with several possible successors.

    Redirects (the longest matching prefix wins):
      /a/ -> /b/
      /draft -> /final
      /final -> /archive

    Vanished:
      /archive (another page took its address)
      /gone

    Several possible successors:
      /a/stub (a folder's rule takes it to /b/stub)
      /stub
        may be /b/stub
        may be /c/stub
      /saved (a different file is there now)
        may be /saved.old

    Redirected, though another page now has the address:
      /final

    """
}

test "a page that's ambiguous by its lines is a group by itself, and edited pages come last" {
  long = List.filled_by(1200, number => "Line {number}\n")
  before = tree([
    ("/z long", file(1, long.join(""))),
    ("/short", lettered(2, "abc")),
    ("/3", lettered(3, "def")),
    ("/2", file(4, "stub")),
    ("/4", file(5, "stub")),
    ("/1", lettered(6, "ghi")),
    ("/draft", file(7, "draft")),
    ("/final", file(8, "final")),
  ])
  after = tree([
    ("/a long", file(11, long[..1000].join(""))),
    ("/terse", lettered(12, "abcx")),
    ("/both2", lettered(13, "defghi")),
    ("/both1", lettered(14, "defghix")),
    ("/stub1", file(15, "stub")),
    ("/stub2", file(16, "stub")),
    ("/final", file(7, "draft")),
    ("/archive", file(8, "final")),
  ])
  remarks = table_remarks(plan.make_plan(before, after), after)
  expect remarks.lines().last() == "  /final" and not remarks.contains("edited")
  expect report_on(before, after) == """
    8 pages surveyed: 0 stayed put, 4 moved, 0 vanished, 4 with several possible successors.

    Redirects (the longest matching prefix wins):
      /draft -> /final
      /final -> /archive
      /short -> /terse
      /z%20long -> /a%20long

    Several possible successors:
      /1
        may be /both1
        may be /both2
      /2
      /4
        may be /stub1
        may be /stub2
      /3
        may be /both1
        may be /both2

    Redirected, though another page now has the address:
      /final

    Moved and edited:
      /short -> /terse (3 of 3 lines)
      /z%20long -> /a%20long (1000 of 1200 lines)

    """
}

test "links that got each other's numbers go with their own folders" {
  var before = Pages(), after = Pages()
  for at, team in ["hr", "it", "legal", "sales"] {
    before["/docs/{team}/README.md".bytes] = file(10 + at, team)
    before["/docs/{team}/index.md".bytes] = link(at, "README.md")
    after["/guides/{team}/README.md".bytes] = file(20 + at, team)
    after["/guides/{team}/index.md".bytes] = link(3 - at, "README.md")
  }

  expect report_on(before, after) == """
    8 pages surveyed: 0 stayed put, 4 moved, 0 vanished, 4 with several possible successors.

    Redirects (the longest matching prefix wins):
      /docs/ -> /guides/

    Several possible successors:
      /docs/hr/index.md (a folder's rule takes it to /guides/hr/index.md)
      /docs/it/index.md (a folder's rule takes it to /guides/it/index.md)
      /docs/legal/index.md (a folder's rule takes it to /guides/legal/index.md)
      /docs/sales/index.md (a folder's rule takes it to /guides/sales/index.md)
        may be /guides/hr/index.md
        may be /guides/it/index.md
        may be /guides/legal/index.md
        may be /guides/sales/index.md

    """
}

test "a deleted link isn't sent to another folder's link" {
  before = tree([
    ("/hr/README.md", file(1, "HR")),
    ("/hr/index.md", link(2, "README.md")),
    ("/it/README.md", file(3, "IT")),
    ("/it/index.md", pages.Page { ..link(4, "README.md"), modified: each(0, 1) }),
  ])
  after = tree([
    ("/tech/README.md", file(5, "IT")),
    ("/tech/index.md", pages.Page { ..link(each(2, 6), "README.md"), modified: 2 }),
  ])
  expect report_on(before, after) == """
    4 pages surveyed: 0 stayed put, 1 moved, 1 vanished, 2 with several possible successors.

    Redirects (the longest matching prefix wins):
      /it/README.md -> /tech/README.md

    Vanished:
      /hr/README.md

    Several possible successors:
      /hr/index.md
      /it/index.md
        may be /tech/index.md

    """
}

expect escaped("/café/a b\t\n%?#.md") == "/café/a%20b%09%0A%25%3F%23.md"
expect escaped(['/', 0xff, 0x1b]) == "/%FF%1B"
expect escaped(`/\site.example/a\b`) == "/%5Csite.example/a%5Cb"

test "any address can be read back from its one column" (address: List<u8>) {
  text = escaped(address)
  expect text.bytes.percent_decode() == address
  expect text.bytes.all(byte => byte > ' ')
}

// The path that a browser asks for when it's given a link, by the URL standard.
fn requested_path(link: Str) -> List<u8>? {
  path = link.trim().cut('#').0.cut('?').0.replace(`\`, "/")
  path.bytes.filter(byte => byte is not '\t' | '\n' | '\r').percent_decode()
}

test "a browser asks for the address that was written, whatever byte is in it" {
  byte = u8(each(1..256))
  address: List<u8> = ['/', 'a', byte, '4', '1', byte]
  expect requested_path(escaped(address)) == address
}

// Gives each page the successors that are listed next below it.
fn read_successors(lines: [Text]) -> List<(Address, List<Address>)> {
  var pages = List<(Address, List<Address>)>(), group_start = 0
  for at, line in lines {
    if line.strip_prefix("  may be ") is some(successor) {
      for edit page in pages[group_start..] { page.1.push(read_address(successor)) }
    } else {
      if at > 0 and lines[at - 1].starts_with(" ") { group_start = pages.size }
      pages.push((read_address(line), []))
    }
  }

  pages.sorted()
}

test "the whole plan can be read back from the report and the table" (reshuffle: Reshuffle) {
  (before, site) = reshuffle.play()
  after = site.pages()
  made = plan.make_plan(before.pages(), after)

  var stayed = 0, moved = 0
  var vanished = List<Address>()
  var hidden = List<Address>()
  var ambiguous = List<(Address, List<Address>)>()
  for address, fate in made.findings.fates {
    match fate {
      :stayed => stayed += 1
      :moved(_) => {
        moved += 1
        if after.has(address) { hidden.push(address) }
      }
      :vanished => vanished.push(address)
      :ambiguous(lead) =>
        ambiguous.push((address, made.findings.possible_successors(lead).map(to => to).sorted()))
    }
  }

  report = full_text(made, after)
  expect report.lines()[0].words().filter_map(word => word.to_int())
    == [before.ids.size, stayed, moved, vanished.size, ambiguous.size]
  expect lines_under("Vanished", report).map(line => read_address(line)) == vanished.sorted()
  expect read_successors(lines_under("Several", report)) == ambiguous.sorted()
  expect lines_under("Redirected,", report).map(line => read_address(line)) == hidden.sorted()

  edited = lines_under("Moved and edited", report)
  expect edited.map(line => read_address(line)) == made.findings.edited.keys().sorted()
  for line in edited {
    [from, "->", to, kept, "of", own, "lines)"] =
      line.words().list() else panic("{line} is garbled")
    share = made.findings.edited[read_address(from)]
    expect made.findings.fates[read_address(from)] == :moved(read_address(to))
    expect kept == "({share.kept}" and own == "{share.own}"
  }

  rules = made.redirects.rules.map((from, to) => (from, to)).sorted()
  expect read_rules(lines_under("Redirects", report)) == rules
  expect read_rules(table_text(made.redirects).lines().map(line => copy line)) == rules
}
