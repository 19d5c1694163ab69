import ./samples { lettered, tree }

fn site(texts: [(Str, Str)]) -> Pages {
  tree(texts.map(((address, letters)) => (address, lettered(1, letters))))
}

// Seeks every surveyed page but /other.
fn keepers(before: [(Str, Str)], after: [(Str, Str)]) -> List<Text> {
  surveyed = site(before)
  sought = Set.of(surveyed.keys()).filter(address => address != "/other".bytes)
  find_keepers(sought, surveyed, site(after))
    .entry_list()
    .flat_map(
      entry => entry.value.map(
        (to, share) => "{entry.key.utf8_lossy()} in {to.utf8_lossy()}: {share.kept} of {share.own}"
      )
    )
    .sorted()
}

test "a keeper has at least three of a page's own lines" {
  expect keepers([("/a", "abc")], [("/b", "abc"), ("/c", "abbx")]) == ["/a in /b: 3 of 3"]
  expect keepers([("/a", "abb")], [("/b", "abbx")]) == []
}

test "a keeper has more than half of them, whatever else it has" {
  after = [("/b", "abc"), ("/c", "dcbauvwxyz")]
  expect keepers([("/a", "abcde")], after) == ["/a in /b: 3 of 5", "/a in /c: 4 of 5"]
  expect keepers([("/a", "abcdef")], after) == ["/a in /c: 4 of 6"]
  expect keepers([("/a", "abcdefg")], after) == ["/a in /c: 4 of 7"]
  expect keepers([("/a", "abcdefgh")], after) == []
}

test "lines that surveyed pages shared count neither for a page nor against it" {
  sharer = each("/0", "/other")
  var before = [("/a", "abcwxyz"), (sharer, "wxyz")]
  if each(false, true) { before.reverse() }
  expect keepers(before, [("/b", "abc"), ("/c", "abwxyz")]) == ["/a in /b: 3 of 3"]
}

test "a line is nobody's own, however many pages shared it" {
  before = [("/a", "xyz"), ("/b", "xyz"), ("/c", "xyz"), ("/d", "xyz")]
  expect keepers(before[..each(2..=4)], [("/e", "xyz")]) == []
}

test "one page may keep the text of several" {
  expect keepers([("/a", "abc"), ("/b", "defg"), ("/other", "xyz")], [("/other", "abcdefxyz")])
    == ["/a in /other: 3 of 3", "/b in /other: 3 of 4"]
}
