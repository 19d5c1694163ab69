// Traces each surveyed page by its identity on disk, and then by its exact contents.
part proofs/tracing

import ./duplicates { Duplicates, are_duplicates, find_duplicates }
import ./fates { Candidates, ClueIndex, Fate, Findings }
import ./pages { Clue, Page, Pages, Version }
import ./redirects { PageAddress }
import ./right_fates { are_genuine, is_right_by_tracing }
import ./successors {
  has_newcomer, has_successor, is_clear_successor, is_copied_to, is_only_successor, is_own_file,
  is_renamed, is_renamed_to, is_still_at, is_successor, is_unedited,
}

data Surveyed {
  files: Set<Version>,  // as they were in the survey, less those that can't be recognized
  duplicates: Duplicates,
}

// The two lists of pages, and the indexes that save comparing every page with every other.
type Tracer { before: read Pages, after: read Pages, surveyed: Surveyed, candidates: ClueIndex }
  claim are_surveyed(@surveyed, @before)
  claim is_index(@candidates, @before, @after)

pub fn trace_pages(before: Pages, after: Pages) -> Findings {
  claim are_genuine(result.candidates.by_clue, after)
  claim result.edited.is_empty()
  claim every address, _ in result.fates { before.has(address) }
  claim every address, was in before {
    result.fates.get(address) is some(fate)
      and is_right_by_tracing(fate, address, was, before, after, result.candidates.by_clue)
  }

  tracer = Tracer(before, after)
  arrivals = tracer.clues_of_arrivals()
  var fates = Map<PageAddress, Fate>()
  for address, was in before { fates[address] = tracer.fate_of(address, was, arrivals) }

  Findings { fates, candidates: Candidates { by_clue: tracer.candidates } }
}

fn Tracer.new(before: Pages, after: Pages) -> Tracer {
  surveyed = index_surveyed(before)
  candidates = index_candidates(before, after, surveyed)
  Tracer { before, after, surveyed, candidates }
}

fn index_surveyed(before: Pages) -> Surveyed {
  claim are_surveyed(result, before)

  duplicates = find_duplicates(before)
  var files = Set<Version>()
  for _, was in before {
    invariant every version: Version {
      files.has(version) == any from, page in before {
        not _rest.has(from) and not duplicates.has_look_alike(page) and page.version() == version
      }
    }

    if not duplicates.has_look_alike(was) { files.add(was.version()) }
  }

  Surveyed { files, duplicates }
}

// A duplicate or a hard link that was there all along isn't where another page went.
fn index_candidates(before: Pages, after: Pages, surveyed: Surveyed) -> ClueIndex {
  proved require are_surveyed(surveyed, before)
  claim are_genuine(result, after)
  claim is_index(result, before, after)

  var candidates = ClueIndex()
  for address, now in after {
    invariant every _, group in candidates { group.size > 0 }
    invariant every clue: Clue, to: PageAddress {
      is_candidate(to, clue, candidates)
        == (not _rest.has(to) and leads_to(to, clue, before, after))
    }

    previous = before.get(address)
    if previous?.identity() != now.identity() and not surveyed.duplicates.has_look_alike(now) {
      candidates.get_or_insert(now.identity(), Set()).add(address)
    }

    is_accounted_for =
      (previous is some(was) and was.contents == now.contents) or surveyed.files.has(now.version())
    if not is_accounted_for {
      candidates.get_or_insert(:contents(now.contents), Set()).add(address)
    }
  }

  candidates
}

// Returns the clues which show that a present page is a surveyed one, and not a new one.
fn Tracer.clues_of_arrivals(self) -> Set<Clue> {
  claim are_arrivals(result, @before, @after)

  var clues = Set<Clue>()
  for address, was in @before {
    invariant every clue: Clue {
      clues.has(clue) == any from, page in @before {
        not _rest.has(from) and shows_arrival(clue, from, page, self)
      }
    }

    if not @surveyed.duplicates.has_look_alike(was) { clues.add(was.identity()) }
    proof in_place_is_right(address, was, self)
    if @is_in_place(address, was) { continue }
    proof best_clue_is_right(was, self)
    if @best_clue(was) is some(clue) and @clear_successor(address, clue) is not none {
      clues.add(clue)
    }
  }

  prove every address, was in @before {
    is_still_at(address, was, @before, @after) or tells_newcomer(clues, address, @before, @after)
  } by {
    if not is_still_at(address, was, @before, @after) { arrivals_tell(clues, address, self) }
  }

  clues
}

fn Tracer.fate_of(self, address: PageAddress, was: Page, arrivals: Set<Clue>) -> Fate {
  proved require @before.get(address) == was
  proved require are_arrivals(arrivals, @before, @after)
  claim is_right_by_tracing(result, address, was, @before, @after, @candidates)

  proof in_place_is_right(address, was, self)
  if @is_in_place(address, was) { return :stayed }

  // Many editors save a page by putting a new file in its place.
  may_be_rewritten = @after.get(address) is some(occupant)
    and not arrivals.has(occupant.identity())
    and not arrivals.has(:contents(occupant.contents))

  proof best_clue_is_right(was, self)
  clue = @best_clue(was) else return if may_be_rewritten { :stayed } else { :vanished }
  if not may_be_rewritten and @clear_successor(address, clue) is some(to) { return :moved(to) }
  :ambiguous(:clue(clue))
}

// Returns the one page that a clue leads to, if that's enough to show a move.
fn Tracer.clear_successor(self, address: PageAddress, clue: Clue) -> PageAddress? {
  group = try @candidates.get(clue)
  if group.size != 1 { return none }
  to = group.keys()[0]
  if clue is :contents(contents) and @surveyed.duplicates.cast_doubt(contents, address, to) {
    return none
  }

  to
}

fn Tracer.is_in_place(self, address: PageAddress, was: Page) -> Bool {
  now = @after.get(address) else return false
  if now.identity() == was.identity() { return true }
  if now.contents != was.contents { return false }

  // Identity comes first, so a page that was renamed is followed though a duplicate took its place.
  // But with no births, duplicates that were restored from a backup can have each other's numbers.
  is_displaced = @candidates.has(was.identity())
    and @surveyed.files.has(now.version())
    and (was.born is not none or was.modified != now.modified)
  not is_displaced
}

fn Tracer.best_clue(self, was: Page) -> Clue? {
  if @candidates.has(was.identity()) { return was.identity() }
  if @candidates.has(:contents(was.contents)) { return :contents(was.contents) }
  none
}
