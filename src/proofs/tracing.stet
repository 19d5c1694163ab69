// Why the indexes of clues give the same answers as comparing every page with every other.
part of tracing

spec fn are_surveyed(surveyed: Surveyed, before: Pages) -> Bool {
  are_duplicates(surveyed.duplicates, before) and every now: Page {
    surveyed.files.has(now.version()) == is_unedited(now, before)
  }
}

spec fn is_candidate(address: PageAddress, clue: Clue, candidates: ClueIndex) -> Bool {
  candidates.get(clue) is some(group) and group.has(address)
}

// Whether the index has to list `to` under this clue.
spec fn leads_to(to: PageAddress, clue: Clue, before: Pages, after: Pages) -> Bool {
  now = after.get(to) else return false
  (clue == now.identity() and is_renamed_to(to, now, before, after))
    or (clue == :contents(now.contents) and is_copied_to(to, now, before, after))
}

// Each surveyed page's clues lead to all of the places that it was renamed or copied to.
spec fn is_index(candidates: ClueIndex, before: Pages, after: Pages) -> Bool {
  (every _, group in candidates { group.size > 0 }) and every was: Page, to: PageAddress {
    is_candidate(to, was.identity(), candidates) == is_renamed_to(to, was, before, after)
      and is_candidate(to, :contents(was.contents), candidates)
        == is_copied_to(to, was, before, after)
  }
}

// Whether this surveyed page makes the clue one of the arrivals.
spec fn shows_arrival(
  clue: Clue,
  address: PageAddress,
  was: Page,
  before: Pages,
  after: Pages,
  surveyed: Surveyed,
  candidates: ClueIndex,
) -> Bool {
  (clue == was.identity() and not surveyed.duplicates.has_look_alike(was))
    or (clue == :contents(was.contents)
      and not is_still_at(address, was, before, after)
      and not candidates.has(was.identity())
      and clear_successor(address, clue, surveyed, candidates) is not none)
}

spec fn are_arrivals(arrivals: Set<Clue>, before: Pages, after: Pages) -> Bool {
  every address, was in before {
    is_still_at(address, was, before, after) or tells_newcomer(arrivals, address, before, after)
  }
}

spec fn tells_newcomer(
  arrivals: Set<Clue>,
  address: PageAddress,
  before: Pages,
  after: Pages,
) -> Bool {
  now = after.get(address) else return true
  has_newcomer(address, before, after)
    == not (arrivals.has(now.identity()) or arrivals.has(:contents(now.contents)))
}

proof fn in_place_is_right(
  address: PageAddress,
  was: Page,
  before: Pages,
  after: Pages,
  surveyed: Surveyed,
  candidates: ClueIndex,
) {
  require are_surveyed(surveyed, before), is_index(candidates, before, after)
  claim is_in_place(address, was, after, surveyed, candidates)
    == is_still_at(address, was, before, after)

  prove candidates.has(was.identity()) == is_renamed(was, before, after)
}

proof fn best_clue_is_right(was: Page, before: Pages, after: Pages, candidates: ClueIndex) {
  require is_index(candidates, before, after)
  claim if best_clue(was, candidates) is some(clue) {
    (clue is :contents(_)) == not is_renamed(was, before, after) and every to: PageAddress {
      is_candidate(to, clue, candidates) == is_successor(to, was, before, after)
    }
  } else {
    not has_successor(was, before, after)
  }

  if candidates.get(was.identity()) is some(group) {
    prove is_renamed_to(group.keys()[0], was, before, after)
  }
}

proof fn arrivals_tell(
  arrivals: Set<Clue>,
  address: PageAddress,
  before: Pages,
  after: Pages,
  surveyed: Surveyed,
  candidates: ClueIndex,
) {
  require are_surveyed(surveyed, before), is_index(candidates, before, after)
  require before.get(address) is some(was) and not is_still_at(address, was, before, after)
  require every clue: Clue {
    arrivals.has(clue) == any from, page in before {
      shows_arrival(clue, from, page, before, after, surveyed, candidates)
    }
  }

  claim tells_newcomer(arrivals, address, before, after)

  now = after.get(address) else return
  prove arrivals.has(now.identity()) == any _, page in before { is_own_file(page, now, before) }
  if arrivals.has(now.identity()) { return }

  prove every from, page in before {
    shows_arrival(:contents(now.contents), from, page, before, after, surveyed, candidates)
      == (not is_still_at(from, page, before, after)
        and is_clear_successor(address, from, page, before, after))
  } by {
    if page.contents == now.contents { only_copy(address, page, before, after, candidates) }
  }
}

proof fn only_copy(to: PageAddress, was: Page, before: Pages, after: Pages, candidates: ClueIndex) {
  require is_index(candidates, before, after), is_copied_to(to, was, before, after)
  require not is_renamed_to(to, was, before, after)
  claim is_only_successor(to, was, before, after)
    == (not candidates.has(was.identity())
      and candidates.get(:contents(was.contents)) is some(group)
      and group.size == 1)

  prove candidates.has(was.identity()) == is_renamed(was, before, after)

  group = candidates[:contents(was.contents)]
  prove group.has(to)
  if group.size > 1 {
    // Both of these are copies, and they can't both be `to`.
    prove group.keys()[0] != group.keys()[1]
    prove is_copied_to(group.keys()[0], was, before, after)
      and is_copied_to(group.keys()[1], was, before, after)
  }
}
