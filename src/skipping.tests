import ./samples { file, tree }

fn pages_at(addresses: Str) -> Pages {
  tree(addresses.words().map(address => (address, file(1, address))))
}

test "a folder covers the pages at any depth below it, and no others" {
  others = "/trash /trashcan/a /docs/trash/a /Trash/a"
  var before = pages_at("/trash/a {others}"), after = pages_at("{others} /trash/2026/may/b")
  expect set_aside(edit before, edit after, [copy "/trash/".bytes])
    == Skipped { before: pages_at("/trash/a"), after: pages_at("/trash/2026/may/b") }
  expect before == pages_at(others) and after == pages_at(others)
}

test "folders may overlap, repeat or cover nothing" {
  var before = pages_at("/a/x /a/b/x /c/x /d/x"), after = pages_at("/d/x")
  folders = "/a/b/ /a/ /c/ /c/ /nowhere/ //".words().map(folder => copy folder.bytes)
  expect set_aside(edit before, edit after, folders)
    == Skipped { before: pages_at("/a/x /a/b/x /c/x") }
  expect before == pages_at("/d/x") and after == pages_at("/d/x")
}
