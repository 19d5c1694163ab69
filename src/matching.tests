import ./pages { FileNumber, Page }
import ./samples { empty, file, lettered, link, reusing, tree, undated }

// Returns each surveyed page's fate, in order.
fn fates(before: [(Str, Page)], after: [(Str, Page)]) -> Text {
  findings = find_pages(tree(before), tree(after))
  findings.fates.values()
    .map(fate => match fate {
      :stayed => "stayed"
      :moved(to) => "to {to.utf8_lossy()}"
      :ambiguous(lead) =>
        "maybe {findings.possible_successors(lead).map(to => to.utf8_lossy()).join(" ")}"
      :vanished => "vanished"
    })
    .join(", ")
}

test "a page stayed if it's untouched, edited, restored or saved as a new file" {
  now = each(file(1, "a"), file(1, "edited"), file(2, "a"), file(2, "edited"))
  expect fates([("/a", file(1, "a"))], [("/a", now)]) == "stayed"
}

test "a page stayed if a copy or a hard link of it is still there" {
  before = [("/a", file(1, "a"))]
  expect fates(before, [("/a", file(each(1, 2), "a")), ("/b", file(1, "a"))]) == "stayed"
}

test "identity comes before contents" {
  before = [("/a", file(1, "a"))]
  expect fates(before, [("/copy", file(2, "a")), ("/b", file(1, "edited"))]) == "to /b"
  expect fates(before, [("/copy", file(2, "a"))]) == "to /copy"
}

test "a reused file number isn't a move" {
  expect fates([("/a", file(1, "a"))], [("/b", reusing(1, "b"))]) == "vanished"
  expect fates([("/a", undated(1, "a"))], [("/b", undated(1, "b"))]) == "vanished"
  expect fates([("/a", file(1, "a"))], [("/b", reusing(1, "b")), ("/c", file(2, "a"))]) == "to /c"
}

test "the same number on another disk is another file" {
  elsewhere = Page { ..file(1, "b"), number: FileNumber { device: 7, inode: 1 } }
  expect fates([("/a", file(1, "a"))], [("/b", elsewhere)]) == "vanished"
}

test "with no births, a number only tells duplicates apart if their times do too" {
  (first, second) = (undated(1, "same"), undated(2, "same"))
  later = Page { ..second, modified: 1 }
  expect fates([("/a", first), ("/b", later)], [("/c", later), ("/d", first)]) == "to /d, to /c"
  expect fates([("/a", first), ("/b", second)], [("/c", second), ("/d", first)])
    == "maybe /c /d, maybe /c /d"
}

test "a page with no birth is a look-alike of one that has a birth" {
  before = [("/a", undated(1, "same")), ("/b", file(2, "same"))]
  expect fates(before, [("/c", undated(1, "same")), ("/d", undated(3, "same"))])
    == "maybe /c /d, maybe /c /d"
}

test "several copies or hard links are several possible successors" {
  before = [("/a", file(1, "a"))]
  expect fates(before, [("/b", file(2, "a")), ("/c", file(3, "a"))]) == "maybe /b /c"
  expect fates(before, [("/b", file(1, "a")), ("/c", file(1, "a"))]) == "maybe /b /c"
}

test "a duplicate or a hard link that's accounted for isn't a successor" {
  before = [("/a", file(1, "same")), ("/b", file(2, "same"))]
  expect fates(before, [("/a", file(each(1, 3), "same"))]) == "stayed, vanished"
  expect fates(before, [("/c", file(1, "same"))]) == "to /c, vanished"
  expect fates(before, [("/c", file(1, "same")), ("/d/b", file(3, "same"))]) == "to /c, to /d/b"
  expect fates(before, [("/c", file(1, "same")), ("/d", file(3, "same"))]) == "to /c, maybe /d"

  linked = [("/a", file(1, "same")), ("/b", file(1, "same"))]
  expect fates(linked, [("/a", file(1, "same")), ("/c", file(1, "same"))]) == "stayed, to /c"
}

test "duplicates can be merged into one new page that has their name" {
  before = [("/a/x", file(1, "same")), ("/b/x", file(2, "same"))]
  expect fates(before, [("/x", file(3, "same"))]) == "to /x, to /x"
  expect fates(before, [("/a/xx", file(3, "same"))]) == "maybe /a/xx, maybe /a/xx"
}

test "a link or an empty file moves by its contents if no other page had them" {
  before = [("/a", link(1, "target")), ("/x", empty(2, "x")), ("/y", empty(3, "y"))]
  expect fates(before, [("/b", link(4, "target")), ("/c/x", empty(5, "x"))])
    == "to /b, to /c/x, vanished"
}

test "pages can take each other's addresses" {
  before = [("/a", file(1, "a")), ("/b", file(2, "b"))]
  expect fates(before, [("/a", file(2, "b")), ("/b", file(1, "a"))]) == "to /b, to /a"
  expect fates(before, [("/b", file(3, "a")), ("/c", file(4, "b"))]) == "to /b, to /c"
  expect fates(before, [("/b", file(1, "a"))]) == "to /b, vanished"
}

test "a page that was pasted over another is found there" {
  before = [("/a", file(1, "a")), ("/b", file(2, "b"))]
  expect fates(before, [("/b", file(2, "a"))]) == "to /b, stayed"
}

test "a page that's found elsewhere is ambiguous if a new file has its address" {
  after = [("/a", file(2, "edited")), ("/a.old", file(1, "a"))]
  expect fates([("/a", file(1, "a"))], after) == "maybe /a.old"
}

test "a page isn't displaced by what's only one of several copies" {
  before = [("/a", file(1, "a")), ("/stub", file(2, "stub"))]
  after = [("/a", file(3, "stub")), ("/a.old", file(1, "a")), ("/b", file(4, "stub"))]
  expect fates(before, after) == "maybe /a.old, maybe /a /b"
}

test "a page is followed though a duplicate of it took its address" {
  before = [("/a", file(1, "stub")), ("/b", file(2, "stub"))]
  after = [("/a", file(2, "stub")), ("/c", file(1, each("stub", "written")))]
  expect fates(before, after) == "to /c, to /a"
}

test "a page stayed if a duplicate replaced it and its own file is gone" {
  before = [("/a", file(1, "same")), ("/b", file(2, "same"))]
  expect fates(before, [("/a", file(2, "same"))]) == "stayed, to /a"
}

test "duplicates that only traded numbers haven't moved" {
  before = [("/a", undated(1, "same")), ("/b", undated(2, "same"))]
  expect fates(before, [("/a", undated(2, "same")), ("/b", undated(1, "same"))]) == "stayed, stayed"
}

test "an empty page that's renamed is still a surveyed duplicate" {
  before = [("/x", empty(1, "x")), ("/y", empty(2, "y"))]
  expect fates(before, [("/x", empty(2, "x")), ("/z", file(1, "written"))]) == "to /z, to /x"
  expect fates(before, [("/a/x", empty(2, "x"))]) == "vanished, to /a/x"
}

test "a page moved to the one page that keeps its text, even one that stayed put" {
  before = [("/a", lettered(1, "abcd")), ("/b", lettered(2, "xyz"))]
  expect fates(before, [("/c", lettered(3, "abce"))]) == "to /c, vanished"
  expect fates(before, [("/c", lettered(3, "abcxyz"))]) == "to /c, to /c"
  expect fates(before, [("/b", lettered(each(2, 3), "abcxyz"))]) == "to /b, stayed"
}

test "a page stayed if its address keeps its text, whatever else does" {
  before = [("/a", lettered(1, "abcd")), ("/b", lettered(2, "xyz"))]
  expect fates(before, [("/a", lettered(3, "abc")), ("/c", lettered(4, "abcde"))])
    == "stayed, vanished"
  expect fates(before, [("/a", lettered(2, "abcxyz"))]) == "stayed, to /a"
}

test "a page is ambiguous if several keep its text, or if any page has its address" {
  before = [("/a", lettered(1, "abcd")), ("/b", lettered(2, "xyz"))]
  keeper = ("/c", lettered(3, "abcde"))
  expect fates(before, [keeper, ("/d", lettered(4, "abc"))]) == "maybe /c /d, vanished"
  expect fates(before, [keeper, ("/a", lettered(4, "ab"))]) == "maybe /c, vanished"
  expect fates(before, [keeper, ("/a", lettered(2, "xyz"))]) == "maybe /c, to /a"
}

test "a page that's traced isn't looked for by its lines" {
  before = [("/a", lettered(1, "abc"))]
  keeper = ("/keeper", lettered(9, "abcd"))
  expect fates(before, [keeper, ("/a", lettered(1, "xyz"))]) == "stayed"
  expect fates(before, [keeper, ("/a", lettered(2, "abc"))]) == "stayed"
  expect fates(before, [keeper, ("/b", lettered(1, "xyz"))]) == "to /b"
  expect fates(before, [keeper, ("/b", lettered(2, "abc"))]) == "to /b"
  expect fates(before, [keeper, ("/b", lettered(2, "abc")), ("/c", lettered(3, "abc"))])
    == "maybe /b /c"
}

test "a traced page stays ambiguous though another's lines lead to its address" {
  before = [("/next", lettered(1, "abc")), ("/now", lettered(2, "xyz"))]
  after = [("/now", lettered(3, "abcd")), ("/old", lettered(2, "xyz"))]
  expect fates(before, after) == "to /now, maybe /old"
}

test "a page from a survey with no lines isn't found by them" {
  before = [("/a", Page { ..lettered(1, "abc"), lines: [] })]
  keeper = ("/b", lettered(2, "abcd"))
  expect fates(before, [keeper]) == "vanished"
  expect fates(before, [keeper, ("/a", lettered(3, "new"))]) == "stayed"
}
