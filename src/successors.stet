// What a page may have become, in the words of README.md's "How a page is found".
//
// This is only for claims. It compares pages field by field, and mustn't use the clues or the
// indexes that the code does, or one slip would change both.
import ./lines { Line }
import ./pages { Contents, Page, Pages }
import ./redirects { PageAddress }

pub spec fn is_same_file(was: Page, now: Page) -> Bool {
  was.number == now.number
    and was.born == now.born
    and (was.born is not none or (was.modified == now.modified and was.contents == now.contents))
}

// Whether there's more to connect two pages than a file number.
pub spec fn is_evidently(was: Page, now: Page) -> Bool {
  was.contents == now.contents
    or (was.number == now.number and was.born is not none and was.born == now.born)
}

// The page has no birth, and at least two surveyed pages had its contents and modification time.
pub spec fn is_look_alike(page: Page, before: Pages) -> Bool {
  page.born is none and any first, one in before {
    looks_like(page, one)
      and any second, other in before { second != first and looks_like(page, other) }
  }
}

spec fn looks_like(page: Page, other: Page) -> Bool {
  page.contents == other.contents and page.modified == other.modified
}

// A look-alike is taken to have got a new file, whatever has its number.
pub spec fn is_own_file(was: Page, now: Page, before: Pages) -> Bool {
  is_same_file(was, now) and not is_look_alike(was, before)
}

pub spec fn is_still_at(address: PageAddress, was: Page, before: Pages, after: Pages) -> Bool {
  after.get(address) is some(now)
    and (is_same_file(was, now)
      or (was.contents == now.contents and not made_way_for(now, was, before, after)))
}

// The page's file was renamed, and `now` is a surveyed page that more than a number tells from it.
pub spec fn made_way_for(now: Page, was: Page, before: Pages, after: Pages) -> Bool {
  is_renamed(was, before, after)
    and is_unedited(now, before)
    and (was.born is not none or was.modified != now.modified)
}

// The page's file is at `to`, and not by a hard link that was there all along.
pub spec fn is_renamed_to(to: PageAddress, was: Page, before: Pages, after: Pages) -> Bool {
  after.get(to) is some(now)
    and is_own_file(was, now, before)
    and not (before.get(to) is some(previous) and is_same_file(previous, now))
}

// Renaming an empty file isn't an edit, though it changes what stands in for its contents.
pub spec fn is_unedited(now: Page, before: Pages) -> Bool {
  any _, was in before {
    is_own_file(was, now, before)
      and (was.contents == now.contents
        or (was.contents is :empty(_) and now.contents is :empty(_)))
  }
}

// The page's contents are at `to`, and not in a duplicate that was there or was moved there.
pub spec fn is_copied_to(to: PageAddress, was: Page, before: Pages, after: Pages) -> Bool {
  after.get(to) is some(now)
    and was.contents == now.contents
    and not (before.get(to) is some(previous) and previous.contents == now.contents)
    and not is_unedited(now, before)
}

pub spec fn is_renamed(was: Page, before: Pages, after: Pages) -> Bool {
  any to, _ in after { is_renamed_to(to, was, before, after) }
}

// A copy only counts if the file itself can't be found.
pub spec fn is_successor(to: PageAddress, was: Page, before: Pages, after: Pages) -> Bool {
  if is_renamed(was, before, after) {
    is_renamed_to(to, was, before, after)
  } else {
    is_copied_to(to, was, before, after)
  }
}

pub spec fn has_successor(was: Page, before: Pages, after: Pages) -> Bool {
  any to, _ in after { is_successor(to, was, before, after) }
}

pub spec fn is_only_successor(to: PageAddress, was: Page, before: Pages, after: Pages) -> Bool {
  is_successor(to, was, before, after)
    and every other, _ in after { other == to or not is_successor(other, was, before, after) }
}

// At least two surveyed pages had these contents.
pub spec fn were_shared(contents: Contents, before: Pages) -> Bool {
  any first, one in before {
    one.contents == contents
      and any second, other in before { second != first and other.contents == contents }
  }
}

// Only shared contents lead to `to`, and the page is a link, is empty or had another name.
pub spec fn is_doubtful(
  to: PageAddress,
  address: PageAddress,
  was: Page,
  before: Pages,
  after: Pages,
) -> Bool {
  not is_renamed(was, before, after)
    and were_shared(was.contents, before)
    and (was.contents is :link(_) | :empty(_) or name_in(to) != name_in(address))
}

pub spec fn is_clear_successor(
  to: PageAddress,
  address: PageAddress,
  was: Page,
  before: Pages,
  after: Pages,
) -> Bool {
  is_only_successor(to, was, before, after) and not is_doubtful(to, address, was, before, after)
}

// The last part of an address.
pub spec fn name_in(address: [u8]) -> [u8] {
  slash = address.find_last('/') else return address
  address[slash + 1..]
}

// The address has a file that wasn't surveyed, and that isn't known to be where a page went.
pub spec fn has_newcomer(address: PageAddress, before: Pages, after: Pages) -> Bool {
  after.get(address) is some(now) and every from, was in before {
    not is_own_file(was, now, before)
      and (is_still_at(from, was, before, after)
        or not is_clear_successor(address, from, was, before, after))
  }
}

// Its file or its exact contents are at its address, or lead to a possible successor.
pub spec fn is_traced(address: PageAddress, was: Page, before: Pages, after: Pages) -> Bool {
  is_still_at(address, was, before, after) or has_successor(was, before, after)
}

// The page that was surveyed at this address had the line, and no other did.
pub spec fn is_own_line(line: Line, address: [u8], before: Pages) -> Bool {
  before.get(address) is some(was)
    and was.lines.has(line)
    and every other, page in before { other == address or not page.lines.has(line) }
}

// How many of that page's own lines are in `page`. The type of a page's lines rules out repeats.
pub spec fn own_lines_in(page: Page, address: [u8], before: Pages) -> Int {
  page.lines.count(line => is_own_line(line, address, before))
}

pub spec fn keeps_text(to: PageAddress, address: PageAddress, before: Pages, after: Pages) -> Bool {
  was = before.get(address) else return false
  now = after.get(to) else return false
  kept = own_lines_in(now, address, before)
  kept >= 3 and 2 * kept > own_lines_in(was, address, before)
}

// Lines are the last resort, and only count if some page keeps the text.
pub spec fn goes_by_lines(address: PageAddress, was: Page, before: Pages, after: Pages) -> Bool {
  not is_traced(address, was, before, after)
    and any to, _ in after { keeps_text(to, address, before, after) }
}

pub spec fn is_successor_by_lines(
  to: PageAddress,
  address: PageAddress,
  was: Page,
  before: Pages,
  after: Pages,
) -> Bool {
  not is_traced(address, was, before, after) and keeps_text(to, address, before, after)
}
