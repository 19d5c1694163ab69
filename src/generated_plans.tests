// What holds of the plan for any reshuffle. The examples are in plan.tests.
import ./keepers { Share }
import ./pages { Page, Pages }
import ./plan { make_plan }
import ./redirects { PageAddress, Table }
import ./reshuffles { Births, Folder, Place, Reshuffle, Site, Step, all_places }
import ./samples { empty, file, link }
import ./slow_model {
  clearly_went_to, has_stayed, is_new_at, own_lines, pages_keeping, really_went_to, texts_of,
}

// These steps make no copies or duplicates, and give no file a second name.
type PlainStep = Step
  where it is :move_folder(_, _)
    | :rename(_, _)
    | :edit_in_place(_, :original)
    | :delete(_)
    | :reuse_number(_, _)

type Kind = regular | empty | link

type Few = Int where 0 <= it <= 2

// A page with so few choices that its number, contents and time are often another's too.
data Stub { place: Place, kind: Kind, inode: Few, has_birth: Bool, is_touched: Bool }

fn pages_of(stubs: [Stub]) -> Pages {
  Map.of(stubs, stub => {
    page = match stub.kind {
      :regular => file(stub.inode, "Coming soon")
      :empty => empty(stub.inode, stub.place.name.text)
      :link => link(stub.inode, "README.md")
    }

    born = if stub.has_birth { page.born } else { none }
    (stub.place.address(), Page { ..page, born, modified: if stub.is_touched { 1 } else { 0 } })
  })
}

// They all have one modification time, so that it can't help to tell them apart.
fn timeless_pages(site: Site) -> Pages {
  var pages = site.pages()
  for _, edit page in pages { page.modified = 0 }
  pages
}

// Every file has a birth of its own here, so the test knows where each page really went.
test "every page is found after a generated reshuffle" (steps: List<PlainStep>) {
  var site = Site(:every_file, wording_of_y: :original)
  before = timeless_pages(site)
  surveyed_at = site.clock
  for step in steps { site.take_step(step) }
  after = timeless_pages(site)

  plan = make_plan(before, after)
  for address, was in before {
    home = after.keys().first_where(other => after[other].born == was.born)
    has_newcomer = after.get(address) is some(now) and (now.born else 0) > surveyed_at
    fate = plan.findings.fates[address]
    destination = plan.redirects.resolve(address)
    if has_newcomer {
      expect fate == if home is none { :stayed } else { :ambiguous(:clue(was.identity())) }
      expect destination == address
    } else if home is some(to) {
      expect fate == if to == address { :stayed } else { :moved(to) }
      expect destination == to
    } else {
      expect fate == :vanished
      expect destination == address or not after.has(destination)
    }
  }
}

test "pages are found among copies, duplicates, hard links, edits and files with no birth" (
  reshuffle: Reshuffle,
) {
  (before, after) = reshuffle.play()
  plan = make_plan(before.pages(), after.pages())
  (old_texts, new_texts) = (texts_of(before), texts_of(after))
  var edited = Map<PageAddress, Share>()
  for address, id in before.ids {
    fate = plan.findings.fates[address]
    destination = plan.redirects.resolve(address)
    homes = really_went_to(id, before, after)
    is_new = is_new_at(address, before, after)
    own = own_lines(address, old_texts)
    is_untraced = homes.is_empty() and not has_stayed(address, before, after)
    keepers = if is_untraced { pages_keeping(own, new_texts) } else { [] }
    if has_stayed(address, before, after) or keepers.has(address) {
      expect fate == :stayed
    } else if keepers.size == 1 and not after.ids.has(address) {
      expect fate == :moved(keepers[0])
      expect destination == keepers[0]
      edited[address] = Share { kept: own.intersection(new_texts[keepers[0]]).size, own: own.size }
    } else if not keepers.is_empty() {
      expect fate is :ambiguous(lead)
        and plan.findings.possible_successors(lead).keys().sorted() == keepers
    } else if homes.is_empty() {
      expect fate == if is_new { :stayed } else { :vanished }
    } else if homes.size == 1 and not is_new and clearly_went_to(homes[0], address, before, after) {
      expect fate == :moved(homes[0])
      expect destination == homes[0]
    } else {
      expect fate is :ambiguous(lead)
        and plan.findings.possible_successors(lead).keys().sorted() == homes
    }

    // Whatever the fate, a reader who's redirected to a page gets the same file or the same words,
    // or else most of them, if nothing better was left.
    if destination != address and after.ids.get(destination) is some(now) {
      expect now == id
        or after.files[now].contents == before.files[id].contents
        or keepers.has(destination)
    }

    was = before.files[id]
    if after.ids.get(address) == id and (was.born is not none or was == after.files[id]) {
      expect destination == address
    }
  }

  expect plan.findings.edited == edited
}

test "lines change no traced page's fate, and get no live page redirected" (reshuffle: Reshuffle) {
  (before, after) = reshuffle.play()
  var unlined = before.pages()
  for _, edit page in unlined { page.lines = [] }
  plain = make_plan(unlined, after.pages())
  plan = make_plan(before.pages(), after.pages())
  for address, id in before.ids {
    if has_stayed(address, before, after) or not really_went_to(id, before, after).is_empty() {
      fate = plan.findings.fates[address]
      expect fate == plain.findings.fates[address]
      if fate is :ambiguous(lead) {
        expect plan.findings.possible_successors(lead) == plain.findings.possible_successors(lead)
      }
    }
  }

  for address, _ in after.ids {
    expect plan.redirects.resolve(address) == plain.redirects.resolve(address)
  }
}

test "however pages trade addresses, each bookmark follows its own file" (
  births: Births,
  trades: List<(Place, Place)>,
) {
  (before, _) = Reshuffle { births, earlier: [], later: [] }.play()
  var after = copy before
  for (first, second) in trades {
    id = after.ids[first.address()]
    after.ids[first.address()] = replace(edit after.ids[second.address()], id)
  }

  redirects = make_plan(before.pages(), after.pages()).redirects
  for address, id in before.ids { expect after.ids[redirects.resolve(address)] == id }
}

test "however empty pages are renamed, a bookmark is only redirected to its own file" (
  renames: List<(Place, Place)>,
) {
  var before = Pages()
  for place in all_places() {
    before[place.address()] = empty(before.size, place.name.text)
  }

  var after = copy before
  for (from, to) in renames {
    page = after.swap_remove(from.address()) else continue
    after[to.address()] = empty(page.number.inode, to.name.text)
  }

  redirects = make_plan(before, after).redirects
  for address, was in before {
    destination = redirects.resolve(address)
    if after.keys().first_where(other => after[other].born == was.born) is some(home) {
      expect destination == home
    } else {
      expect destination == address or not after.has(destination)
    }
  }
}

test "look-alikes with no birth fare as if they'd all got new files" (
  surveyed: List<Stub>,
  present: List<Stub>,
) {
  (before, after) = (pages_of(surveyed), pages_of(present))
  var renumbered = copy before
  for _, edit was in renumbered {
    alike =
      before.count((_, page) => page.contents == was.contents and page.modified == was.modified)
    if was.born is none and alike > 1 { was.number.inode += 100 }
  }

  (plan, expected) = (make_plan(before, after), make_plan(renumbered, after))
  expect plan.findings.fates == expected.findings.fates
  expect plan.redirects == expected.redirects
  for _, fate in plan.findings.fates {
    if fate is :ambiguous(lead) {
      expect plan.findings.possible_successors(lead) == expected.findings.possible_successors(lead)
    }
  }
}

test "among new files, a duplicate only moves as a file with text and its own name" (
  surveyed: List<Stub>,
  present: List<Stub>,
) {
  before = pages_of(surveyed)
  var after = pages_of(present)
  for _, edit now in after { now.number.inode += 100 }

  stubs = Map.of(surveyed, stub => (stub.place.address(), stub))
  for address, fate in make_plan(before, after).findings.fates {
    is_duplicate = before.count((_, page) => page.contents == before[address].contents) > 1
    if is_duplicate and fate is :moved(to) {
      expect stubs[address].kind is :regular and to.ends_with("/{stubs[address].place.name.text}")
    }
  }
}

test "a folder that moved whole takes one rule" (reshuffle: Reshuffle, folder: Folder) {
  (_, site) = reshuffle.play()
  var before = site.pages()

  // The rest may all be ambiguous, and three pages are the fewest that outweigh two rules.
  for inode in 101..=103 {
    before["{folder.path}{inode}".bytes] = file(inode, "page {inode}")
  }

  is_copied = each(false, true)
  var after = Pages()
  for address, page in before {
    if address.strip_prefix(folder.path) is some(rest) {
      duplicate = Page { ..file(200 + after.size, ""), contents: page.contents, lines: page.lines }
      after[concat(["/new/", rest])] = if is_copied { duplicate } else { page }
    } else {
      after[address] = page
    }
  }

  // A folder that moved into itself needs an exception, or its pages would be redirected again.
  var expected = Table {}
  expected.rules[folder.path.bytes] = "/new/".bytes
  if folder is :top { expected.rules["/new/".bytes] = "/new/".bytes }
  expect make_plan(before, after).redirects.rules == expected.rules
}
