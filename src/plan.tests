import ./samples { file, reusing, tree }

// The rules for when four pages have moved from /a/ to /b/, along with these other changes.
fn rules_beside_a_move(before: [(Str, Page)], after: [(Str, Page)]) -> List<Text> {
  var was = tree(before), now = tree(after)
  for inode in 101..=104 {
    was["/a/{inode}".bytes] = file(inode, "page {inode}")
    now["/b/{inode}".bytes] = file(inode, "page {inode}")
  }

  make_plan(was, now).redirects.rules
    .map((from, to) => "{from.utf8_lossy()} > {to.utf8_lossy()}")
    .sorted()
}

test "a deleted page costs no rule if it leads nowhere" {
  expect rules_beside_a_move([("/a/gone", file(1, "x"))], []) == ["/a/ > /b/"]
}

test "a deleted page isn't sent to a stranger with its name and its number" {
  expect rules_beside_a_move([("/a/x", file(1, "x"))], [("/b/x", reusing(1, "other"))])
    == ["/a/ > /b/", "/a/x > /a/x"]
}

test "one rule holds back a whole folder of deleted pages" {
  before = [("/a/api/x", file(1, "x")), ("/a/api/y", file(2, "y"))]
  after = [("/b/api/x", file(3, "new x")), ("/b/api/y", file(4, "new y"))]
  expect rules_beside_a_move(before, after) == ["/a/ > /b/", "/a/api/ > /a/api/"]
}

test "a folder's rule may take a page to one of its possible successors" {
  after = [("/b/x", file(2, "x")), ("/c/x", file(3, "x"))]
  expect rules_beside_a_move([("/a/x", file(1, "x"))], after) == ["/a/ > /b/"]
}

test "a new page in the old folder isn't hidden" {
  expect rules_beside_a_move([], [("/a/new", file(1, "x"))]) == ["/a/ > /b/", "/a/new > /a/new"]
}

table Folder | path: Str {
  top        | "/"
  a          | "/a/"
  b          | "/b/"
  a_b        | "/a/b/"
}

type Name = x | y | z

type Change =
  | move_folder(Folder, Folder)
  | rename(Folder, Name, Folder, Name)
  | edit_page(Folder, Name)
  | delete(Folder, Name)
  | reuse_number(Folder, Name, Folder, Name)

fn address_of(folder: Folder, name: Name) -> PageAddress { "{folder.path}{name.name}".bytes }

fn apply(edit pages: Pages, change: Change, step: Int) {
  match change {
    :move_folder(from, to) => {
      moving = pages.filter((address, _) => address.starts_with(from.path))
      pages.retain((address, _) => not address.starts_with(from.path))
      for address, page in moving { pages[concat([to.path, address[from.path.size..]])] = page }
    }
    :rename(folder, name, new_folder, new_name) => {
      page = pages.swap_remove(address_of(folder, name)) else return
      pages[address_of(new_folder, new_name)] = page
    }
    :edit_page(folder, name) => {
      edit page = pages.get(address_of(folder, name)) else return
      page.contents = file(0, "edit {step}").contents
    }
    :delete(folder, name) => _ = pages.swap_remove(address_of(folder, name))
    :reuse_number(folder, name, new_folder, new_name) => {
      page = pages.swap_remove(address_of(folder, name)) else return
      pages[address_of(new_folder, new_name)] = Page {
        ..file(page.number.inode, "new {step}"),
        born: 1000 + step,
      }
    }
  }
}

// Every file has a birth of its own here, so the test knows where each page really went.
test "every page is found after a generated reshuffle" (changes: List<Change>) {
  var before = Pages()
  for folder in Folder.all {
    for name in Name.all {
      before[address_of(folder, name)] = file(before.size, "{before.size}")
    }
  }

  var after = copy before
  for step, change in changes { apply(edit after, change, step) }

  plan = make_plan(before, after)
  for address, was in before {
    home = after.keys().first_where(other => after[other].born == was.born)
    has_newcomer = after.get(address) is some(now) and (now.born else 0) >= 1000
    fate = plan.findings.fates[address]
    destination = plan.redirects.resolve(address)
    if has_newcomer {
      expect fate == if home is none { :stayed } else { :unsure(was.identity()) }
      expect destination == address
    } else if home is some(to) {
      expect fate == if to == address { :stayed } else { :moved(to) }
      expect destination == to
    } else {
      expect fate == :vanished
      expect destination == address or not after.has(destination)
    }
  }
}
