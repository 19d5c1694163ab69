// Why the indexes of clues give the same answers as comparing every page with every other.
part of tracing

spec fn are_surveyed(surveyed: Surveyed, before: Pages) -> Bool {
  are_duplicates(surveyed.duplicates, before) and every now: Page {
    surveyed.files.has(now.version()) == is_unedited(now, before)
  }
}

spec fn is_candidate(address: PageAddress, clue: Clue, candidates: ClueIndex) -> Bool {
  candidates.get(clue) is some(group) and group.has(address)
}

// Whether the index has to list `to` under this clue.
spec fn leads_to(to: PageAddress, clue: Clue, before: Pages, after: Pages) -> Bool {
  now = after.get(to) else return false
  (clue == now.identity() and is_renamed_to(to, now, before, after))
    or (clue == :contents(now.contents) and is_copied_to(to, now, before, after))
}

// Each surveyed page's clues lead to all of the places that it was renamed or copied to.
spec fn is_index(candidates: ClueIndex, before: Pages, after: Pages) -> Bool {
  (every _, group in candidates { group.size > 0 }) and every was: Page, to: PageAddress {
    is_candidate(to, was.identity(), candidates) == is_renamed_to(to, was, before, after)
      and is_candidate(to, :contents(was.contents), candidates)
        == is_copied_to(to, was, before, after)
  }
}

// Whether this surveyed page makes the clue one of the arrivals.
spec fn shows_arrival(clue: Clue, address: PageAddress, was: Page, tracer: Tracer) -> Bool {
  (clue == was.identity() and not tracer.surveyed.duplicates.has_look_alike(was))
    or (clue == :contents(was.contents)
      and not is_still_at(address, was, tracer.before, tracer.after)
      and not tracer.candidates.has(was.identity())
      and tracer.clear_successor(address, clue) is not none)
}

spec fn are_arrivals(arrivals: Set<Clue>, before: Pages, after: Pages) -> Bool {
  every address, was in before {
    is_still_at(address, was, before, after) or tells_newcomer(arrivals, address, before, after)
  }
}

spec fn tells_newcomer(
  arrivals: Set<Clue>,
  address: PageAddress,
  before: Pages,
  after: Pages,
) -> Bool {
  now = after.get(address) else return true
  has_newcomer(address, before, after)
    == not (arrivals.has(now.identity()) or arrivals.has(:contents(now.contents)))
}

proof fn in_place_is_right(address: PageAddress, was: Page, tracer: Tracer) {
  claim tracer.is_in_place(address, was) == is_still_at(address, was, tracer.before, tracer.after)

  prove tracer.candidates.has(was.identity()) == is_renamed(was, tracer.before, tracer.after)
}

proof fn best_clue_is_right(was: Page, tracer: Tracer) {
  claim if tracer.best_clue(was) is some(clue) {
    (clue is :contents(_)) == not is_renamed(was, tracer.before, tracer.after)
      and every to: PageAddress {
        is_candidate(to, clue, tracer.candidates)
          == is_successor(to, was, tracer.before, tracer.after)
      }
  } else {
    not has_successor(was, tracer.before, tracer.after)
  }

  if tracer.candidates.get(was.identity()) is some(group) {
    prove is_renamed_to(group.keys()[0], was, tracer.before, tracer.after)
  }
}

proof fn arrivals_tell(arrivals: Set<Clue>, address: PageAddress, tracer: Tracer) {
  require tracer.before.get(address) is some(was)
    and not is_still_at(address, was, tracer.before, tracer.after)
  require every clue: Clue {
    arrivals.has(clue)
      == any from, page in tracer.before { shows_arrival(clue, from, page, tracer) }
  }

  claim tells_newcomer(arrivals, address, tracer.before, tracer.after)

  now = tracer.after.get(address) else return
  prove arrivals.has(now.identity())
    == any _, page in tracer.before { is_own_file(page, now, tracer.before) }
  if arrivals.has(now.identity()) { return }

  prove every from, page in tracer.before {
    shows_arrival(:contents(now.contents), from, page, tracer)
      == (not is_still_at(from, page, tracer.before, tracer.after)
        and is_clear_successor(address, from, page, tracer.before, tracer.after))
  } by {
    if page.contents == now.contents {
      only_copy(address, page, tracer.before, tracer.after, tracer.candidates)
    }
  }
}

proof fn only_copy(to: PageAddress, was: Page, before: Pages, after: Pages, candidates: ClueIndex) {
  require is_index(candidates, before, after), is_copied_to(to, was, before, after)
  require not is_renamed_to(to, was, before, after)
  claim is_only_successor(to, was, before, after)
    == (not candidates.has(was.identity())
      and candidates.get(:contents(was.contents)) is some(group)
      and group.size == 1)

  prove candidates.has(was.identity()) == is_renamed(was, before, after)

  group = candidates[:contents(was.contents)]
  prove group.has(to)
  if group.size > 1 {
    // Both of these are copies, and they can't both be `to`.
    prove group.keys()[0] != group.keys()[1]
    prove is_copied_to(group.keys()[0], was, before, after)
      and is_copied_to(group.keys()[1], was, before, after)
  }
}
