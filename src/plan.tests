import ./keepers { Share }
import ./reshuffles { Births, Folder, Name, Place, Reshuffle, Site }
import ./samples { empty, file, lettered, link, reusing, tree, undated }

// The rules for when four pages have moved from /a/ to /b/, along with these other changes.
fn rules_beside_a_move(
  before: [(Str, Page)],
  after: [(Str, Page)],
  skip: [Str] = [],
) -> List<Text> {
  var was = tree(before), now = tree(after)
  for inode in 101..=104 {
    was["/a/{inode}".bytes] = file(inode, "page {inode}")
    now["/b/{inode}".bytes] = file(inode, "page {inode}")
  }

  skipped = skipping.set_aside(edit was, edit now, skip.map(folder => copy folder.bytes))
  make_plan(was, now, skipped).redirects.rules
    .map((from, to) => "{from.utf8_lossy()} > {to.utf8_lossy()}")
    .sorted()
}

test "a deleted page costs no rule if it leads nowhere" {
  expect rules_beside_a_move([("/a/gone", file(1, "x"))], []) == ["/a/ > /b/"]
}

test "a deleted page isn't sent to a stranger with its name and its number" {
  expect rules_beside_a_move([("/a/x", file(1, "x"))], [("/b/x", reusing(1, "other"))])
    == ["/a/ > /b/", "/a/x > /a/x"]
}

test "one rule holds back a whole folder of deleted pages" {
  before = [("/a/api/x", file(1, "x")), ("/a/api/y", file(2, "y"))]
  after = [("/b/api/x", file(3, "new x")), ("/b/api/y", file(4, "new y"))]
  expect rules_beside_a_move(before, after) == ["/a/ > /b/", "/a/api/ > /a/api/"]
}

test "a folder's rule may take a page to one of its possible successors" {
  after = [("/b/x", file(2, "x")), ("/c/x", file(3, "x"))]
  expect rules_beside_a_move([("/a/x", file(1, "x"))], after) == ["/a/ > /b/"]
}

test "a folder's rule may take an edited page to one that keeps its text, and to no other" {
  before = [("/a/x", lettered(1, "abc"))]
  keepers = [("/c/x", lettered(2, "abcd")), ("/d/x", lettered(3, "abce"))]
  expect rules_beside_a_move(before, keepers[..] + [("/b/x", lettered(4, "abcf"))]) == ["/a/ > /b/"]
  expect rules_beside_a_move(before, keepers[..] + [("/b/x", lettered(4, "abf"))])
    == ["/a/ > /b/", "/a/x > /a/x"]
}

test "a new page in the old folder isn't hidden" {
  expect rules_beside_a_move([], [("/a/new", file(1, "x"))]) == ["/a/ > /b/", "/a/new > /a/new"]
}

test "a skipped page isn't hidden, whether it stayed put or is new" {
  page = ("/a/trash/x", file(1, "x"))
  expected: List<Text> = ["/a/ > /b/", "/a/trash/x > /a/trash/x"]
  expect rules_beside_a_move([page], [page], skip: ["/a/trash/"]) == expected
  expect rules_beside_a_move([], [page], skip: ["/a/trash/"]) == expected
  expect rules_beside_a_move([], [page, ("/a/trash/y", file(2, "y"))], skip: ["/a/trash/"])
    == ["/a/ > /b/", "/a/trash/ > /a/trash/"]
}

test "a page that vanished isn't sent to a skipped one" {
  after = [("/b/trash/x", each(file(1, "x"), file(2, "other")))]
  expect rules_beside_a_move([("/a/trash/x", file(1, "x"))], after, skip: ["/b/trash/"])
    == ["/a/ > /b/", "/a/trash/x > /a/trash/x"]
}

test "a skipped page isn't sent to a stranger, skipped or not" {
  skip = ["/a/trash/", each("/b/trash/", "/nowhere/")]
  after = [("/b/trash/x", reusing(1, "other"))]
  expect rules_beside_a_move([("/a/trash/x", file(1, "x"))], after, skip)
    == ["/a/ > /b/", "/a/trash/x > /a/trash/x"]
}

test "a skipped page costs no rule if it went along with its folder, or went elsewhere" {
  skip = ["/a/trash/", each("/b/trash/", "/nowhere/")]
  after = [(each("/b/trash/x", "/restored"), each(file(1, "edited"), file(2, "x")))]
  expect rules_beside_a_move([("/a/trash/x", file(1, "x"))], after, skip) == ["/a/ > /b/"]
}

type Change =
  | move_folder(Folder, Folder)
  | rename(Folder, Name, Folder, Name)
  | edit_page(Folder, Name)
  | delete(Folder, Name)
  | reuse_number(Folder, Name, Folder, Name)

fn address_of(folder: Folder, name: Name) -> PageAddress { Place { folder, name }.address() }

fn apply(edit pages: Pages, change: Change, step: Int) {
  match change {
    :move_folder(from, to) => {
      moving = pages.filter((address, _) => address.starts_with(from.path))
      pages.retain((address, _) => not address.starts_with(from.path))
      for address, page in moving { pages[concat([to.path, address[from.path.size..]])] = page }
    }
    :rename(folder, name, new_folder, new_name) => {
      page = pages.swap_remove(address_of(folder, name)) else return
      pages[address_of(new_folder, new_name)] = page
    }
    :edit_page(folder, name) => {
      edit page = pages.get(address_of(folder, name)) else return
      page.contents = file(0, "edit {step}").contents
    }
    :delete(folder, name) => _ = pages.swap_remove(address_of(folder, name))
    :reuse_number(folder, name, new_folder, new_name) => {
      page = pages.swap_remove(address_of(folder, name)) else return
      pages[address_of(new_folder, new_name)] = Page {
        ..file(page.number.inode, "new {step}"),
        born: 1000 + step,
      }
    }
  }
}

// Every file has a birth of its own here, so the test knows where each page really went.
test "every page is found after a generated reshuffle" (changes: List<Change>) {
  var before = Pages()
  for folder in Folder.all {
    for name in Name.all {
      before[address_of(folder, name)] = file(before.size, "{before.size}")
    }
  }

  var after = copy before
  for step, change in changes { apply(edit after, change, step) }

  plan = make_plan(before, after)
  for address, was in before {
    home = after.keys().first_where(other => after[other].born == was.born)
    has_newcomer = after.get(address) is some(now) and (now.born else 0) >= 1000
    fate = plan.findings.fates[address]
    destination = plan.redirects.resolve(address)
    if has_newcomer {
      expect fate == if home is none { :stayed } else { :unsure(was.identity()) }
      expect destination == address
    } else if home is some(to) {
      expect fate == if to == address { :stayed } else { :moved(to) }
      expect destination == to
    } else {
      expect fate == :vanished
      expect destination == address or not after.has(destination)
    }
  }
}

// Whether a file is one that was surveyed, and still has what it takes to be recognized.
fn is_traceable(id: Int, before: Site, after: Site) -> Bool {
  was = before.files.get(id) else return false
  alike = before.ids.count(
    (_, other) => before.files[other].contents == was.contents
      and before.files[other].modified == was.modified
  )
  before.ids.values().has(id) and (was.born is not none or (was == after.files[id] and alike == 1))
}

// The addresses that a file was given, or failing that, those that its contents were given.
fn really_went_to(id: Int, before: Site, after: Site) -> List<PageAddress> {
  new_names = after.ids.filter((to, now) => now == id and before.ids.get(to) != id).keys()
  if is_traceable(id, before, after) and not new_names.is_empty() { return new_names.sorted() }

  contents = before.files[id].contents
  after.ids
    .filter(
      (to, now) => after.files[now].contents == contents
        and not (before.ids.get(to) is some(previous)
          and before.files[previous].contents == contents)
        and not (is_traceable(now, before, after) and before.files[now].contents == contents)
    )
    .keys()
    .sorted()
}

fn has_stayed(address: PageAddress, before: Site, after: Site) -> Bool {
  id = before.ids[address]
  now = after.ids.get(address) else return false
  if now == id and is_traceable(id, before, after) { return true }

  contents = before.files[id].contents
  is_displaced = is_traceable(id, before, after)
    and after.ids.any((to, other) => other == id and before.ids.get(to) != id)
    and is_traceable(now, before, after)
    and before.files[now].contents == contents
  after.files[now].contents == contents and not is_displaced
}

// Whether a page went just to `to`, with more to show for it than shared text under another name.
fn clearly_went_to(to: PageAddress, from: PageAddress, before: Site, after: Site) -> Bool {
  id = before.ids[from]
  really_went_to(id, before, after) == [to]
    and ((after.ids[to] == id and is_traceable(id, before, after))
      or before.ids.count((_, other) => before.texts[other] == before.texts[id]) == 1
      or from.split('/').last() == to.split('/').last())
}

fn is_new_at(address: PageAddress, before: Site, after: Site) -> Bool {
  now = after.ids.get(address) else return false
  not is_traceable(now, before, after)
    and before.ids.all(
      (from, _) => has_stayed(from, before, after)
        or not clearly_went_to(address, from, before, after)
    )
}

// The lines of each page, as text.
type Texts = Map<PageAddress, Set<Text>>

fn texts_of(site: Site) -> Texts {
  Map.of_pairs(site.ids.map((address, id) => {
    lines = site.texts[id].lines().map(line => copy line.trim())
    (address, Set.of(lines.filter(line => line != "")))
  }))
}

fn own_lines(address: PageAddress, before: Texts) -> Set<Text> {
  before[address].filter(line => before.count((_, lines) => lines.has(line)) == 1)
}

fn pages_keeping(own: Set<Text>, after: Texts) -> List<PageAddress> {
  after.keys().sorted().filter(to => {
    kept = own.intersection(after[to]).size
    kept >= 3 and kept > own.size - kept
  })
}

test "pages are found among copies, duplicates, hard links, edits and files with no birth" (
  reshuffle: Reshuffle,
) {
  (before, after) = reshuffle.play()
  plan = make_plan(before.pages(), after.pages())
  (old_texts, new_texts) = (texts_of(before), texts_of(after))
  var edited = Map<PageAddress, Share>()
  for address, id in before.ids {
    fate = plan.findings.fates[address]
    destination = plan.redirects.resolve(address)
    homes = really_went_to(id, before, after)
    is_new = is_new_at(address, before, after)
    own = own_lines(address, old_texts)
    is_untraced = homes.is_empty() and not has_stayed(address, before, after)
    keepers = if is_untraced { pages_keeping(own, new_texts) } else { [] }
    if has_stayed(address, before, after) or keepers.has(address) {
      expect fate == :stayed
    } else if keepers.size == 1 and not after.ids.has(address) {
      expect fate == :moved(keepers[0])
      expect destination == keepers[0]
      edited[address] = Share { kept: own.intersection(new_texts[keepers[0]]).size, own: own.size }
    } else if not keepers.is_empty() {
      expect fate is :unsure(clue) and plan.findings.candidates[clue].keys().sorted() == keepers
    } else if homes.is_empty() {
      expect fate == if is_new { :stayed } else { :vanished }
    } else if homes.size == 1 and not is_new and clearly_went_to(homes[0], address, before, after) {
      expect fate == :moved(homes[0])
      expect destination == homes[0]
    } else {
      expect fate is :unsure(clue) and plan.findings.candidates[clue].keys().sorted() == homes
    }

    // Whatever the fate, a reader who's redirected to a page gets the same file or the same words,
    // or else most of them, if nothing better was left.
    if destination != address and after.ids.get(destination) is some(now) {
      expect now == id
        or after.files[now].contents == before.files[id].contents
        or keepers.has(destination)
    }

    was = before.files[id]
    if after.ids.get(address) == id and (was.born is not none or was == after.files[id]) {
      expect destination == address
    }
  }

  expect plan.findings.edited == edited
}

test "lines change no traced page's fate, and get no live page redirected" (reshuffle: Reshuffle) {
  (before, after) = reshuffle.play()
  var unlined = before.pages()
  for _, edit page in unlined { page.lines = [] }
  plain = make_plan(unlined, after.pages())
  plan = make_plan(before.pages(), after.pages())
  for address, id in before.ids {
    if has_stayed(address, before, after) or not really_went_to(id, before, after).is_empty() {
      fate = plan.findings.fates[address]
      expect fate == plain.findings.fates[address]
      if fate is :unsure(clue) {
        expect plan.findings.candidates[clue] == plain.findings.candidates[clue]
      }
    }
  }

  for address, _ in after.ids {
    expect plan.redirects.resolve(address) == plain.redirects.resolve(address)
  }
}

test "however pages trade addresses, each bookmark follows its own file" (
  births: Births,
  trades: List<(Place, Place)>,
) {
  (before, _) = Reshuffle { births, earlier: [], later: [] }.play()
  var after = copy before
  for (first, second) in trades {
    id = after.ids[first.address()]
    after.ids[first.address()] = replace(edit after.ids[second.address()], id)
  }

  redirects = make_plan(before.pages(), after.pages()).redirects
  for address, id in before.ids { expect after.ids[redirects.resolve(address)] == id }
}

test "however empty pages are renamed, a bookmark is only redirected to its own file" (
  renames: List<(Place, Place)>,
) {
  var before = Pages()
  for folder in Folder.all {
    for name in Name.all {
      before[address_of(folder, name)] = empty(before.size, name.text)
    }
  }

  var after = copy before
  for (from, to) in renames {
    page = after.swap_remove(from.address()) else continue
    after[to.address()] = empty(page.number.inode, to.name.text)
  }

  redirects = make_plan(before, after).redirects
  for address, was in before {
    destination = redirects.resolve(address)
    if after.keys().first_where(other => after[other].born == was.born) is some(home) {
      expect destination == home
    } else {
      expect destination == address or not after.has(destination)
    }
  }
}

type Kind = regular | empty | link
type Few = Int where 0 <= it <= 2

// A page with so few choices that its number, contents and time are often another's too.
data Stub { place: Place, kind: Kind, inode: Few, has_birth: Bool, is_touched: Bool }

fn pages_of(stubs: [Stub]) -> Pages {
  Map.of(stubs, stub => {
    page = match stub.kind {
      :regular => file(stub.inode, "Coming soon")
      :empty => empty(stub.inode, stub.place.name.text)
      :link => link(stub.inode, "README.md")
    }

    born = if stub.has_birth { page.born } else { none }
    (stub.place.address(), Page { ..page, born, modified: if stub.is_touched { 1 } else { 0 } })
  })
}

test "look-alikes with no birth fare as if they'd all got new files" (
  surveyed: List<Stub>,
  present: List<Stub>,
) {
  (before, after) = (pages_of(surveyed), pages_of(present))
  var renumbered = copy before
  for _, edit was in renumbered {
    alike =
      before.count((_, page) => page.contents == was.contents and page.modified == was.modified)
    if was.born is none and alike > 1 { was.number.inode += 100 }
  }

  (plan, expected) = (make_plan(before, after), make_plan(renumbered, after))
  expect plan.findings.fates == expected.findings.fates
  expect plan.redirects == expected.redirects
  for _, fate in plan.findings.fates {
    if fate is :unsure(clue) {
      expect plan.findings.candidates[clue] == expected.findings.candidates[clue]
    }
  }
}

test "among new files, a duplicate only moves as a file with text and its own name" (
  surveyed: List<Stub>,
  present: List<Stub>,
) {
  before = pages_of(surveyed)
  var after = pages_of(present)
  for _, edit now in after { now.number.inode += 100 }

  stubs = Map.of(surveyed, stub => (stub.place.address(), stub))
  for address, fate in make_plan(before, after).findings.fates {
    is_duplicate = before.count((_, page) => page.contents == before[address].contents) > 1
    if is_duplicate and fate is :moved(to) {
      expect stubs[address].kind is :regular and to.ends_with("/{stubs[address].place.name.text}")
    }
  }
}

test "a folder that moved whole takes one rule" (reshuffle: Reshuffle, folder: Folder) {
  (_, site) = reshuffle.play()
  var before = site.pages()

  // The rest may all be ambiguous, and three pages are the fewest that outweigh two rules.
  for inode in 101..=103 {
    before["{folder.path}{inode}".bytes] = file(inode, "page {inode}")
  }

  is_copied = each(false, true)
  var after = Pages()
  for address, page in before {
    if address.strip_prefix(folder.path) is some(rest) {
      duplicate = Page { ..file(200 + after.size, ""), contents: page.contents, lines: page.lines }
      after[concat(["/new/", rest])] = if is_copied { duplicate } else { page }
    } else {
      after[address] = page
    }
  }

  // A folder that moved into itself needs an exception, or its pages would be redirected again.
  var expected = Table {}
  expected.rules[folder.path.bytes] = "/new/".bytes
  if folder is :top { expected.rules["/new/".bytes] = "/new/".bytes }
  expect make_plan(before, after).redirects.rules == expected.rules
}

test "a deleted page isn't passed on to a stranger by a second rule" {
  var before = tree([("/new/index", file(1, "deleted")), ("/now/index", file(2, "other"))])
  var after = tree([("/old/index", file(2, "other"))])
  before["/new/leads-nowhere".bytes] = file(3, "deleted too")
  for inode in 10..20 {
    (from, to) = if inode < 13 { ("new", "now") } else { ("now", "old") }
    before["/{from}/{inode}".bytes] = file(inode, "page {inode}")
    after["/{to}/{inode}".bytes] = file(inode, "page {inode}")
  }

  redirects = make_plan(before, after).redirects
  expect redirects.resolve(redirects.resolve("/new/index")).utf8_lossy() == "/new/index"
  expect redirects.resolve("/new/leads-nowhere").utf8_lossy() == "/now/leads-nowhere"
}

test "a second rule passes no page on to a stranger from a skipped folder, or into one" {
  var before = tree([("/new/sub/index", file(1, "deleted"))])
  var after = tree([("/old/sub/index", file(2, "other"))])
  for inode in 10..20 {
    (from, to) = if inode < 13 { ("new", "now") } else { ("now", "old") }
    before["/{from}/{inode}".bytes] = file(inode, "page {inode}")
    after["/{to}/{inode}".bytes] = file(inode, "page {inode}")
  }

  folder = each("/new/sub/", "/old/sub/")
  skipped = skipping.set_aside(edit before, edit after, [copy folder.bytes])
  redirects = make_plan(before, after, skipped).redirects
  expect redirects.follow("/new/sub/index").utf8_lossy() == "/new/sub/index"
}
