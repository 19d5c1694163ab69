// Finds the present pages that keep a surveyed page's text.
//
// Only a page's own lines count, so a line leads to one surveyed page at most. That keeps the work
// in step with the amount of text, however many pages share a template.
import ./lines { Line }
import ./pages { Page, Pages }
import ./redirects { PageAddress }

// How many of a surveyed page's own lines a present page has, and how many there were.
pub data Share { kept: Int, own: Int }

// The present pages that keep one page's text.
pub type Keepers = Map<PageAddress, Share>

// Whose own line each line is. There are millions, so the addresses are borrowed.
type Owners = Map<Line, [u8]>

const fewest_kept = 3

// Returns the keepers of each of the `sought` pages that has any.
pub fn find_keepers(
  sought: Set<PageAddress>,
  before: Pages,
  after: Pages,
) -> Map<PageAddress, Keepers> {
  owners = index_owners(sought, before)
  var own_counts = Map<[u8], Int>()
  for address in sought {
    own_counts[address] = before[address].lines.count(line => owners.has(line))
  }

  var found = Map<PageAddress, Keepers>()
  for to, now in after {
    for address, kept in count_by_owner(now, owners) {
      own = own_counts[address]
      if kept >= fewest_kept and kept > own / 2 {
        found.get_or_insert(address, Map())[to] = Share { kept, own }
      }
    }
  }

  found
}

fn index_owners(sought: Set<PageAddress>, before: Pages) -> Owners {
  var owners = Owners()
  for address in sought {
    for line in before[address].lines { owners[line] = address }
  }

  for address, was in before {
    for line in was.lines {
      if owners.get(line) is some(owner) and owner != address { _ = owners.swap_remove(line) }
    }
  }

  owners
}

fn count_by_owner(page: Page, owners: Owners) -> Map<[u8], Int> {
  var counts = Map<[u8], Int>()
  for line in page.lines {
    if owners.get(line) is some(owner) { counts.increment(owner) }
  }

  counts
}
