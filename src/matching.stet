// Finds where each surveyed page went, by its identity on disk, its contents and then its lines.
part proofs/matching

import ./duplicates { Duplicates, are_duplicates, find_duplicates }
import ./keepers { Keepers, Share, are_keepers, find_keepers, is_share }
import ./pages { Clue, Page, Pages, Version }
import ./redirects { PageAddress }
import ./successors {
  goes_by_lines, is_traced, keeps_text, has_newcomer, has_successor, is_clear_successor,
  is_copied_to, is_doubtful, is_only_successor, is_renamed, is_renamed_to, is_still_at, is_unedited,
  is_own_file, is_successor,
}

// The report lists the ambiguous pages under "Several possible successors".
pub type Fate =
  | stayed
  | moved(to: PageAddress)
  | ambiguous(Clue)  // It may be any of this clue's candidates, or a new file at its old address.
  | vanished

// For each clue, the present pages that a missing page with that clue may have become.
pub type Candidates = Map<Clue, Set<PageAddress>>

data Surveyed {
  files: Set<Version>,  // as they were in the survey, less those that can't be recognized
  duplicates: Duplicates,
}

pub data Findings {
  fates: Map<PageAddress, Fate>,
  candidates: Candidates,
  edited: Map<PageAddress, Share> = Map(),  // the moves that rest on a page's lines alone
}

// Whether there's more to connect two pages than a file number. It's for claims, so it doesn't go
// through the clues that the code uses.
pub spec fn is_evidently(was: Page, now: Page) -> Bool {
  was.contents == now.contents
    or (was.number == now.number and was.born is not none and was.born == now.born)
}

// Only one fate is right for a page, so a move can't be missed, and nor can a possible successor.
pub spec fn is_right(
  fate: Fate,
  address: PageAddress,
  was: Page,
  before: Pages,
  after: Pages,
  candidates: Candidates,
) -> Bool {
  if goes_by_lines(address, was, before, after) {
    is_right_by_lines(fate, address, before, after, candidates)
  } else {
    is_right_by_tracing(fate, address, was, before, after, candidates)
  }
}

pub spec fn is_right_by_lines(
  fate: Fate,
  address: PageAddress,
  before: Pages,
  after: Pages,
  candidates: Candidates,
) -> Bool {
  if keeps_text(address, address, before, after) { return fate is :stayed }

  match fate {
    :stayed | :vanished => false
    :moved(to) => not after.has(address)
      and every other: PageAddress { keeps_text(other, address, before, after) == (other == to) }
    :ambiguous(clue) => candidates.get(clue) is some(group)
      and group.size >= (if after.has(address) { 1 } else { 2 })
      and every to: PageAddress { group.has(to) == keeps_text(to, address, before, after) }
  }
}

// This doesn't look at any page's lines.
pub spec fn is_right_by_tracing(
  fate: Fate,
  address: PageAddress,
  was: Page,
  before: Pages,
  after: Pages,
  candidates: Candidates,
) -> Bool {
  if is_still_at(address, was, before, after) { return fate is :stayed }

  may_be_rewritten = has_newcomer(address, before, after)
  match fate {
    :stayed => may_be_rewritten and not has_successor(was, before, after)
    :vanished => not may_be_rewritten and not has_successor(was, before, after)
    :moved(to) => not may_be_rewritten and is_clear_successor(to, address, was, before, after)
    :ambiguous(clue) => has_clue(was, clue)
      and candidates.get(clue) is some(group)
      and group.size >= 1
      and (group.size >= 2
        or may_be_rewritten
        or every to in group { is_doubtful(to, address, was, before, after) })
      and every to: PageAddress { group.has(to) == is_successor(to, was, before, after) }
  }
}

spec fn has_clue(page: Page, clue: Clue) -> Bool {
  clue == page.identity() or clue == :contents(page.contents)
}

pub spec fn are_genuine(candidates: Candidates, after: Pages) -> Bool {
  every clue, group in candidates {
    every address in group { after.get(address) is some(now) and has_clue(now, clue) }
  }
}

// The edited pages are just those that moved by their lines, each with the right counts.
pub spec fn are_edited(findings: Findings, before: Pages, after: Pages) -> Bool {
  (every address, share in findings.edited {
    findings.fates.get(address) is some(:moved(to)) and is_share(share, to, address, before, after)
  })
    and every address, was in before {
      findings.edited.has(address)
        == (findings.fates.get(address) is some(:moved(_))
          and goes_by_lines(address, was, before, after))
    }
}

pub fn find_pages(before: Pages, after: Pages) -> Findings {
  claim every address, _ in result.fates { before.has(address) }
  claim every address, was in before {
    result.fates.get(address) is some(fate)
      and is_right(fate, address, was, before, after, result.candidates)
  }

  claim are_edited(result, before, after)

  // Tracing is finished first, so that no page's lines can change the fate of one that's traced.
  var findings = trace_pages(before, after)
  found = find_keepers(untraced_pages(findings, before, after), before, after)
  prove every address, was in before {
    found.has(address) == goes_by_lines(address, was, before, after)
  }

  spec traced = findings
  for address, keepers in found {
    invariant keeps_candidates(findings, traced)
    invariant every other: PageAddress {
      if found.has(other) and not _rest.has(other) {
        is_settled(other, findings, before, after)
      } else {
        is_left_alone(other, findings, traced)
      }
    }

    spec earlier = findings
    findings.settle_by_lines(address, keepers, after)
    proof settled_rightly(address, keepers, findings, before, after)
    prove every other: PageAddress {
      if other != address and is_settled(other, earlier, before, after) {
        is_settled(other, findings, before, after)
      }
    }
  }

  prove every address, was in before {
    findings.fates.get(address) is some(fate)
      and is_right(fate, address, was, before, after, findings.candidates)
  } by {
    if not found.has(address) { still_right(address, was, findings, traced, before, after) }
  }

  findings
}

fn untraced_pages(findings: Findings, before: Pages, after: Pages) -> Set<PageAddress> {
  proved require every address, was in before {
    findings.fates.get(address) is some(fate)
      and is_right_by_tracing(fate, address, was, before, after, findings.candidates)
  }

  claim every address: PageAddress {
    result.has(address)
      == (before.get(address) is some(was) and not is_traced(address, was, before, after))
  }

  var untraced = Set<PageAddress>()
  for address, was in before {
    proof untraced_is_right(
      findings.fates[address],
      address,
      was,
      before,
      after,
      findings.candidates,
    )
    if is_untraced(findings.fates[address], was, after.get(address)) { untraced.add(address) }
  }

  untraced
}

// A page with no trace is said to have stayed if a new file has its address.
fn is_untraced(fate: Fate, was: Page, occupant: read Page?) -> Bool {
  match fate {
    :stayed => occupant?.identity() != was.identity() and occupant?.contents != was.contents
    :vanished => true
    :moved(_) | :ambiguous(_) => false
  }
}

fn Findings.settle_by_lines(edit self, address: PageAddress, keepers: Keepers, after: Pages) {
  proved require not @edited.has(address)
  claim follows_keepers(address, keepers, self, after)
  claim every other: PageAddress { other == address or is_left_alone(other, self, old self) }
  claim keeps_candidates(self, old self)

  if keepers.has(address) {
    @fates[address] = :stayed
  } else if keepers.size == 1 and not after.has(address) {
    to = keepers.keys()[0]
    @fates[address] = :moved(to)
    @edited[address] = keepers[to]
  } else {
    @fates[address] = :ambiguous(:own_lines(address))
    @candidates[:own_lines(address)] = Set.of(keepers.keys())
  }
}

// Goes by identity and exact contents alone.
fn trace_pages(before: Pages, after: Pages) -> Findings {
  claim are_genuine(result.candidates, after)
  claim result.edited.is_empty()
  claim every address, _ in result.fates { before.has(address) }
  claim every address, was in before {
    result.fates.get(address) is some(fate)
      and is_right_by_tracing(fate, address, was, before, after, result.candidates)
  }

  surveyed = index_surveyed(before)
  candidates = index_candidates(before, after, surveyed)
  arrivals = clues_of_arrivals(before, after, surveyed, candidates)
  var fates = Map<PageAddress, Fate>()
  for address, was in before {
    fates[address] = fate_of(address, was, before, after, surveyed, candidates, arrivals)
  }

  Findings { fates, candidates }
}

fn index_surveyed(before: Pages) -> Surveyed {
  claim are_surveyed(result, before)

  duplicates = find_duplicates(before)
  var files = Set<Version>()
  for _, was in before {
    invariant every version: Version {
      files.has(version) == any from, page in before {
        not _rest.has(from) and not duplicates.has_look_alike(page) and page.version() == version
      }
    }

    if not duplicates.has_look_alike(was) { files.add(was.version()) }
  }

  Surveyed { files, duplicates }
}

// A duplicate or a hard link that was there all along isn't where another page went.
fn index_candidates(before: Pages, after: Pages, surveyed: Surveyed) -> Candidates {
  proved require are_surveyed(surveyed, before)
  claim are_genuine(result, after)
  claim is_index(result, before, after)

  var candidates = Candidates()
  for address, now in after {
    invariant every _, group in candidates { group.size > 0 }
    invariant every clue: Clue, to: PageAddress {
      is_candidate(to, clue, candidates)
        == (not _rest.has(to) and leads_to(to, clue, before, after))
    }

    previous = before.get(address)
    if previous?.identity() != now.identity() and not surveyed.duplicates.has_look_alike(now) {
      candidates.get_or_insert(now.identity(), Set()).add(address)
    }

    is_accounted_for =
      (previous is some(was) and was.contents == now.contents) or surveyed.files.has(now.version())
    if not is_accounted_for {
      candidates.get_or_insert(:contents(now.contents), Set()).add(address)
    }
  }

  candidates
}

// Returns the clues which show that a present page is a surveyed one, and not a new one.
fn clues_of_arrivals(
  before: Pages,
  after: Pages,
  surveyed: Surveyed,
  candidates: Candidates,
) -> Set<Clue> {
  proved require are_surveyed(surveyed, before)
  proved require is_index(candidates, before, after)
  claim are_arrivals(result, before, after)

  var clues = Set<Clue>()
  for address, was in before {
    invariant every clue: Clue {
      clues.has(clue) == any from, page in before {
        not _rest.has(from) and shows_arrival(clue, from, page, before, after, surveyed, candidates)
      }
    }

    if not surveyed.duplicates.has_look_alike(was) { clues.add(was.identity()) }
    proof in_place_is_right(address, was, before, after, surveyed, candidates)
    if is_in_place(address, was, after, surveyed, candidates) { continue }
    proof best_clue_is_right(was, before, after, candidates)
    if best_clue(was, candidates) is some(clue)
        and clear_successor(address, clue, surveyed, candidates) is not none {
      clues.add(clue)
    }
  }

  prove every address, was in before {
    is_still_at(address, was, before, after) or tells_newcomer(clues, address, before, after)
  } by {
    if not is_still_at(address, was, before, after) {
      arrivals_tell(clues, address, before, after, surveyed, candidates)
    }
  }

  clues
}

fn fate_of(
  address: PageAddress,
  was: Page,
  before: Pages,
  after: Pages,
  surveyed: Surveyed,
  candidates: Candidates,
  arrivals: Set<Clue>,
) -> Fate {
  proved require are_surveyed(surveyed, before)
  proved require before.get(address) == was
  proved require is_index(candidates, before, after)
  proved require are_arrivals(arrivals, before, after)
  claim is_right_by_tracing(result, address, was, before, after, candidates)

  proof in_place_is_right(address, was, before, after, surveyed, candidates)
  if is_in_place(address, was, after, surveyed, candidates) { return :stayed }

  // Many editors save a page by putting a new file in its place.
  may_be_rewritten = after.get(address) is some(occupant)
    and not arrivals.has(occupant.identity())
    and not arrivals.has(:contents(occupant.contents))

  proof best_clue_is_right(was, before, after, candidates)
  clue = best_clue(was, candidates) else return if may_be_rewritten { :stayed } else { :vanished }
  if may_be_rewritten { return :ambiguous(clue) }
  if clear_successor(address, clue, surveyed, candidates) is some(to) {
    :moved(to)
  } else {
    :ambiguous(clue)
  }
}

// Returns the one page that a clue leads to, if that's enough to show a move.
fn clear_successor(
  address: PageAddress,
  clue: Clue,
  surveyed: Surveyed,
  candidates: Candidates,
) -> PageAddress? {
  group = try candidates.get(clue)
  if group.size != 1 { return none }
  to = group.keys()[0]
  if clue is :contents(contents) and surveyed.duplicates.cast_doubt(contents, address, to) {
    return none
  }

  to
}

fn is_in_place(
  address: PageAddress,
  was: Page,
  after: Pages,
  surveyed: Surveyed,
  candidates: Candidates,
) -> Bool {
  now = after.get(address) else return false
  if now.identity() == was.identity() { return true }
  if now.contents != was.contents { return false }

  // Identity comes first, so a page that was renamed is followed though a duplicate took its place.
  // But with no births, duplicates that were restored from a backup can have each other's numbers.
  is_displaced = candidates.has(was.identity())
    and surveyed.files.has(now.version())
    and (was.born is not none or was.modified != now.modified)
  not is_displaced
}

fn best_clue(was: Page, candidates: Candidates) -> Clue? {
  if candidates.has(was.identity()) { return was.identity() }
  if candidates.has(:contents(was.contents)) { return :contents(was.contents) }
  none
}
