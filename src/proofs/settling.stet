// Why settling one page by its lines gives it the right fate, and leaves the others' alone.
part of settling

proof fn untraced_is_right(
  fate: Fate,
  address: PageAddress,
  was: Page,
  before: Pages,
  after: Pages,
  candidates: ClueIndex,
) {
  require is_right_by_tracing(fate, address, was, before, after, candidates)
  claim is_untraced(fate, was, after.get(address)) == not is_traced(address, was, before, after)
}

// The step by lines has changed nothing about this page.
spec fn is_left_alone(address: PageAddress, now: Findings, earlier: Findings) -> Bool {
  now.fates.get(address) == earlier.fates.get(address)
    and now.edited.get(address) == earlier.edited.get(address)
    and identical(now.candidates.by_lines.get(address), earlier.candidates.by_lines.get(address))
}

// Nor has it changed the candidates that tracing found.
spec fn keeps_candidates(now: Findings, earlier: Findings) -> Bool {
  identical(now.candidates.by_clue, earlier.candidates.by_clue)
}

spec fn follows_keepers(
  address: PageAddress,
  keepers: Keepers,
  findings: Findings,
  after: Pages,
) -> Bool {
  fate = findings.fates.get(address) else return false
  if keepers.has(address) { return fate is :stayed and not findings.edited.has(address) }
  if keepers.size == 1 and not after.has(address) {
    return fate is :moved(to)
      and keepers.has(to)
      and findings.edited.get(address) == keepers.get(to)
  }

  fate == :ambiguous(:own_lines(address))
    and not findings.edited.has(address)
    and findings.candidates.get(:own_lines(address)) is some(group)
    and every to: PageAddress { group.has(to) == keepers.has(to) }
}

spec fn is_settled(address: PageAddress, findings: Findings, before: Pages, after: Pages) -> Bool {
  fate = findings.fates.get(address) else return false
  is_right_by_lines(fate, address, before, after, findings.candidates) and match fate {
    :moved(to) =>
      findings.edited.get(address) is some(share) and is_share(share, to, address, before, after)
    :ambiguous(clue) => clue == :own_lines(address) and not findings.edited.has(address)
    :stayed | :vanished => not findings.edited.has(address)
  }
}

proof fn settled_rightly(
  address: PageAddress,
  keepers: Keepers,
  findings: Findings,
  before: Pages,
  after: Pages,
) {
  require are_keepers(keepers, address, before, after),
    follows_keepers(address, keepers, findings, after)
  claim is_settled(address, findings, before, after)

  prove keepers.has(keepers.keys()[0])

  if keepers.size > 1 {
    prove keepers.keys()[0] != keepers.keys()[1] and keepers.has(keepers.keys()[1])
  }
}

proof fn still_right(
  address: PageAddress,
  was: Page,
  now: Findings,
  traced: Findings,
  before: Pages,
  after: Pages,
) {
  require is_left_alone(address, now, traced), keeps_candidates(now, traced)
  require traced.fates.get(address) is some(fate)
    and is_right_by_tracing(fate, address, was, before, after, traced.candidates.by_clue)
  claim now.fates.get(address) is some(fate)
    and is_right_by_tracing(fate, address, was, before, after, now.candidates.by_clue)
}
