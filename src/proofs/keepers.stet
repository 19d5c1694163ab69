// Why the index of lines gives the same answers as comparing every page with every other.
part of keepers

spec fn listed_share(
  to: PageAddress,
  address: PageAddress,
  found: Map<PageAddress, Keepers>,
) -> Share? {
  keepers = found.get(address) else return none
  keepers.get(to)
}

spec fn is_owner(address: [u8], line: Line, owners: Owners) -> Bool {
  owners.get(line) is some(owner) and owner == address
}

// The page at `address` has a line that the index gives to another.
spec fn is_disputed(line: Line, address: [u8], owners: Owners) -> Bool {
  owners.get(line) is some(owner) and owner != address
}

// Each line is given to a sought page that had it.
spec fn are_holders(owners: Owners, sought: Set<PageAddress>, before: Pages) -> Bool {
  every line, owner in owners {
    sought.has(owner) and before.get(owner) is some(was) and was.lines.has(line)
  }
}

spec fn has_own_lines(owners: Owners, sought: Set<PageAddress>, before: Pages) -> Bool {
  every address in sought {
    every line: Line {
      if is_own_line(line, address, before) { is_owner(address, line, owners) }
    }
  }
}

spec fn are_owners(owners: Owners, sought: Set<PageAddress>, before: Pages) -> Bool {
  has_own_lines(owners, sought, before)
    and every line, owner in owners { sought.has(owner) and is_own_line(line, owner, before) }
}

spec fn owned_lines_in(page: Page, address: [u8], owners: Owners) -> Int {
  page.lines.count(line => is_owner(address, line, owners))
}

proof fn owners_count_right(page: Page, owners: Owners, sought: Set<PageAddress>, before: Pages) {
  require are_owners(owners, sought, before)
  claim every address: PageAddress {
    owned_lines_in(page, address, owners)
      == if sought.has(address) { own_lines_in(page, address, before) } else { 0 }
  }
}
