// Traces each surveyed page by its identity on disk, and then by its exact contents.
part proofs/tracing

import ./duplicates { Duplicates, are_duplicates, find_duplicates }
import ./fates { Candidates, ClueIndex, Fate, Findings }
import ./pages { Clue, Page, Pages, Version }
import ./redirects { PageAddress }
import ./right_fates { are_genuine, is_right_by_tracing }
import ./successors {
  has_newcomer, has_successor, is_clear_successor, is_copied_to, is_only_successor, is_own_file,
  is_renamed, is_renamed_to, is_still_at, is_successor, is_unedited,
}

data Surveyed {
  files: Set<Version>,  // as they were in the survey, less those that can't be recognized
  duplicates: Duplicates,
}

pub fn trace_pages(before: Pages, after: Pages) -> Findings {
  claim are_genuine(result.candidates.by_clue, after)
  claim result.edited.is_empty()
  claim every address, _ in result.fates { before.has(address) }
  claim every address, was in before {
    result.fates.get(address) is some(fate)
      and is_right_by_tracing(fate, address, was, before, after, result.candidates.by_clue)
  }

  surveyed = index_surveyed(before)
  candidates = index_candidates(before, after, surveyed)
  arrivals = clues_of_arrivals(before, after, surveyed, candidates)
  var fates = Map<PageAddress, Fate>()
  for address, was in before {
    fates[address] = fate_of(address, was, before, after, surveyed, candidates, arrivals)
  }

  Findings { fates, candidates: Candidates { by_clue: candidates } }
}

fn index_surveyed(before: Pages) -> Surveyed {
  claim are_surveyed(result, before)

  duplicates = find_duplicates(before)
  var files = Set<Version>()
  for _, was in before {
    invariant every version: Version {
      files.has(version) == any from, page in before {
        not _rest.has(from) and not duplicates.has_look_alike(page) and page.version() == version
      }
    }

    if not duplicates.has_look_alike(was) { files.add(was.version()) }
  }

  Surveyed { files, duplicates }
}

// A duplicate or a hard link that was there all along isn't where another page went.
fn index_candidates(before: Pages, after: Pages, surveyed: Surveyed) -> ClueIndex {
  proved require are_surveyed(surveyed, before)
  claim are_genuine(result, after)
  claim is_index(result, before, after)

  var candidates = ClueIndex()
  for address, now in after {
    invariant every _, group in candidates { group.size > 0 }
    invariant every clue: Clue, to: PageAddress {
      is_candidate(to, clue, candidates)
        == (not _rest.has(to) and leads_to(to, clue, before, after))
    }

    previous = before.get(address)
    if previous?.identity() != now.identity() and not surveyed.duplicates.has_look_alike(now) {
      candidates.get_or_insert(now.identity(), Set()).add(address)
    }

    is_accounted_for =
      (previous is some(was) and was.contents == now.contents) or surveyed.files.has(now.version())
    if not is_accounted_for {
      candidates.get_or_insert(:contents(now.contents), Set()).add(address)
    }
  }

  candidates
}

// Returns the clues which show that a present page is a surveyed one, and not a new one.
fn clues_of_arrivals(
  before: Pages,
  after: Pages,
  surveyed: Surveyed,
  candidates: ClueIndex,
) -> Set<Clue> {
  proved require are_surveyed(surveyed, before)
  proved require is_index(candidates, before, after)
  claim are_arrivals(result, before, after)

  var clues = Set<Clue>()
  for address, was in before {
    invariant every clue: Clue {
      clues.has(clue) == any from, page in before {
        not _rest.has(from) and shows_arrival(clue, from, page, before, after, surveyed, candidates)
      }
    }

    if not surveyed.duplicates.has_look_alike(was) { clues.add(was.identity()) }
    proof in_place_is_right(address, was, before, after, surveyed, candidates)
    if is_in_place(address, was, after, surveyed, candidates) { continue }
    proof best_clue_is_right(was, before, after, candidates)
    if best_clue(was, candidates) is some(clue)
        and clear_successor(address, clue, surveyed, candidates) is not none {
      clues.add(clue)
    }
  }

  prove every address, was in before {
    is_still_at(address, was, before, after) or tells_newcomer(clues, address, before, after)
  } by {
    if not is_still_at(address, was, before, after) {
      arrivals_tell(clues, address, before, after, surveyed, candidates)
    }
  }

  clues
}

fn fate_of(
  address: PageAddress,
  was: Page,
  before: Pages,
  after: Pages,
  surveyed: Surveyed,
  candidates: ClueIndex,
  arrivals: Set<Clue>,
) -> Fate {
  proved require are_surveyed(surveyed, before)
  proved require before.get(address) == was
  proved require is_index(candidates, before, after)
  proved require are_arrivals(arrivals, before, after)
  claim is_right_by_tracing(result, address, was, before, after, candidates)

  proof in_place_is_right(address, was, before, after, surveyed, candidates)
  if is_in_place(address, was, after, surveyed, candidates) { return :stayed }

  // Many editors save a page by putting a new file in its place.
  may_be_rewritten = after.get(address) is some(occupant)
    and not arrivals.has(occupant.identity())
    and not arrivals.has(:contents(occupant.contents))

  proof best_clue_is_right(was, before, after, candidates)
  clue = best_clue(was, candidates) else return if may_be_rewritten { :stayed } else { :vanished }
  if may_be_rewritten { return :ambiguous(:clue(clue)) }
  if clear_successor(address, clue, surveyed, candidates) is some(to) {
    :moved(to)
  } else {
    :ambiguous(:clue(clue))
  }
}

// Returns the one page that a clue leads to, if that's enough to show a move.
fn clear_successor(
  address: PageAddress,
  clue: Clue,
  surveyed: Surveyed,
  candidates: ClueIndex,
) -> PageAddress? {
  group = try candidates.get(clue)
  if group.size != 1 { return none }
  to = group.keys()[0]
  if clue is :contents(contents) and surveyed.duplicates.cast_doubt(contents, address, to) {
    return none
  }

  to
}

fn is_in_place(
  address: PageAddress,
  was: Page,
  after: Pages,
  surveyed: Surveyed,
  candidates: ClueIndex,
) -> Bool {
  now = after.get(address) else return false
  if now.identity() == was.identity() { return true }
  if now.contents != was.contents { return false }

  // Identity comes first, so a page that was renamed is followed though a duplicate took its place.
  // But with no births, duplicates that were restored from a backup can have each other's numbers.
  is_displaced = candidates.has(was.identity())
    and surveyed.files.has(now.version())
    and (was.born is not none or was.modified != now.modified)
  not is_displaced
}

fn best_clue(was: Page, candidates: ClueIndex) -> Clue? {
  if candidates.has(was.identity()) { return was.identity() }
  if candidates.has(:contents(was.contents)) { return :contents(was.contents) }
  none
}
