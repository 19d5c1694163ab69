import ./pages { FileNumber, Page }
import ./samples { file, tree, undated }

test "a survey's pages read back as they were saved" (pages: Pages) {
  expect decode(encode(pages)) == pages.filter((address, _) => not is_backup(address))
}

test "the backups that an earlier survey recorded are left out" {
  pages = [("/a", file(1, "a")), ("/b~/c", file(2, "c")), ("/d.BAK", file(3, "d"))]
  backups = [("/a~", file(4, "a")), ("/b~/c.bak", file(5, "draft"))]
  expect decode(encode(tree(backups[..] + pages))) == tree(pages)
}

test "a survey that's cut short or has any byte changed is refused" {
  saved = encode(tree([("/a", file(1, "a")), ("/b/c", undated(2, "c"))]))
  for at in 0..saved.size {
    expected: Unreadable = if at < heading.size { :not_a_survey } else { :damaged }
    var changed = copy saved
    changed[at] ^= 1
    expect refusal(changed) == expected
    expect refusal(saved[..at]) == expected
  }
}

fn refusal(saved: [u8]) -> Unreadable? {
  _ = decode(saved) catch reason { return reason }
  none
}

const first_survey: [u8] = embed "golden/first.survey"

// A survey can't be taken again once the pages have moved, so later versions have to read this one.
test "a survey from the first version is still read, and has no lines" {
  var pages = tree([("/a", file(1, "a")), ("/b/c", undated(2, "c"))])
  pages["/empty".bytes] = Page { ..file(3, ""), modified: -1, contents: :empty("empty".bytes) }
  pages["/link".bytes] = Page {
    ..undated(4, ""),
    number: FileNumber { device: 7, inode: 4 },
    contents: :link("a".bytes),
  }

  for _, edit page in pages { page.lines = [] }
  expect decode(first_survey) == pages
}
