// Examples of the rules that a plan needs. The generated tests are in generated_plans.tests.
import ./samples { file, lettered, reusing, rule_texts, tree }

fn planned_table(take before: Pages, take after: Pages, skip: [Str]) -> Table {
  skipped = skipping.set_aside(edit before, edit after, skip.map(folder => copy folder.bytes))
  make_plan(before, after, skipped).redirects
}

// The rules for when four pages have moved from /a/ to /b/, along with these other changes.
fn rules_beside_a_move(
  before: [(Str, Page)],
  after: [(Str, Page)],
  skip: [Str] = [],
) -> List<Text> {
  var was = tree(before), now = tree(after)
  for inode in 101..=104 {
    was["/a/{inode}".bytes] = file(inode, "page {inode}")
    now["/b/{inode}".bytes] = file(inode, "page {inode}")
  }

  rule_texts(planned_table(was, now, skip))
}

// The table for when /now/ has moved to /old/ and /new/ to /now/, along with these other changes.
fn table_beside_a_chain(before: [(Str, Page)], after: [(Str, Page)], skip: [Str] = []) -> Table {
  var was = tree(before), now = tree(after)
  for inode in 10..20 {
    (from, to) = if inode < 13 { ("new", "now") } else { ("now", "old") }
    was["/{from}/{inode}".bytes] = file(inode, "page {inode}")
    now["/{to}/{inode}".bytes] = file(inode, "page {inode}")
  }

  planned_table(was, now, skip)
}

test "a deleted page costs no rule if it leads nowhere" {
  expect rules_beside_a_move([("/a/gone", file(1, "x"))], []) == ["/a/ > /b/"]
}

test "a deleted page isn't sent to a stranger with its name and its number" {
  expect rules_beside_a_move([("/a/x", file(1, "x"))], [("/b/x", reusing(1, "other"))])
    == ["/a/ > /b/", "/a/x > /a/x"]
}

test "a deleted page isn't passed on to a stranger by a second rule" {
  before = [
    ("/new/index", file(1, "deleted")),
    ("/now/index", file(2, "other")),
    ("/new/leads-nowhere", file(3, "deleted too")),
  ]
  redirects = table_beside_a_chain(before, [("/old/index", file(2, "other"))])
  expect redirects.resolve(redirects.resolve("/new/index")).utf8_lossy() == "/new/index"
  expect redirects.resolve("/new/leads-nowhere").utf8_lossy() == "/now/leads-nowhere"
}

test "one rule holds back a whole folder of deleted pages" {
  before = [("/a/api/x", file(1, "x")), ("/a/api/y", file(2, "y"))]
  after = [("/b/api/x", file(3, "new x")), ("/b/api/y", file(4, "new y"))]
  expect rules_beside_a_move(before, after) == ["/a/ > /b/", "/a/api/ > /a/api/"]
}

test "a folder's rule may take a page to one of its possible successors" {
  after = [("/b/x", file(2, "x")), ("/c/x", file(3, "x"))]
  expect rules_beside_a_move([("/a/x", file(1, "x"))], after) == ["/a/ > /b/"]
}

test "a folder's rule may take an edited page to one that keeps its text, and to no other" {
  before = [("/a/x", lettered(1, "abc"))]
  keepers = [("/c/x", lettered(2, "abcd")), ("/d/x", lettered(3, "abce"))]
  expect rules_beside_a_move(before, keepers[..] + [("/b/x", lettered(4, "abcf"))]) == ["/a/ > /b/"]
  expect rules_beside_a_move(before, keepers[..] + [("/b/x", lettered(4, "abf"))])
    == ["/a/ > /b/", "/a/x > /a/x"]
}

test "a new page in the old folder isn't hidden" {
  expect rules_beside_a_move([], [("/a/new", file(1, "x"))]) == ["/a/ > /b/", "/a/new > /a/new"]
}

test "a skipped page isn't hidden, whether it stayed put or is new" {
  page = ("/a/trash/x", file(1, "x"))
  expected: List<Text> = ["/a/ > /b/", "/a/trash/x > /a/trash/x"]
  expect rules_beside_a_move([page], [page], skip: ["/a/trash/"]) == expected
  expect rules_beside_a_move([], [page], skip: ["/a/trash/"]) == expected
  expect rules_beside_a_move([], [page, ("/a/trash/y", file(2, "y"))], skip: ["/a/trash/"])
    == ["/a/ > /b/", "/a/trash/ > /a/trash/"]
}

test "a page that vanished isn't sent to a skipped one" {
  after = [("/b/trash/x", each(file(1, "x"), file(2, "other")))]
  expect rules_beside_a_move([("/a/trash/x", file(1, "x"))], after, skip: ["/b/trash/"])
    == ["/a/ > /b/", "/a/trash/x > /a/trash/x"]
}

test "a skipped page isn't sent to a stranger, skipped or not" {
  skip = ["/a/trash/", each("/b/trash/", "/nowhere/")]
  after = [("/b/trash/x", reusing(1, "other"))]
  expect rules_beside_a_move([("/a/trash/x", file(1, "x"))], after, skip)
    == ["/a/ > /b/", "/a/trash/x > /a/trash/x"]
}

test "a second rule passes no page on to a stranger from a skipped folder, or into one" {
  before = [("/new/sub/index", file(1, "deleted"))]
  after = [("/old/sub/index", file(2, "other"))]
  redirects = table_beside_a_chain(before, after, skip: [each("/new/sub/", "/old/sub/")])
  expect redirects.follow("/new/sub/index").utf8_lossy() == "/new/sub/index"
}

test "a skipped page costs no rule if it went along with its folder, or went elsewhere" {
  skip = ["/a/trash/", each("/b/trash/", "/nowhere/")]
  after = [(each("/b/trash/x", "/restored"), each(file(1, "edited"), file(2, "x")))]
  expect rules_beside_a_move([("/a/trash/x", file(1, "x"))], after, skip) == ["/a/ > /b/"]
}
