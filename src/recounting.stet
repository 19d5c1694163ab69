// Brings an election up to date as pages are added, without counting every vote again.
//
// holding.stet needs this once for each of its rounds. The rules are those that a new election
// would give, which is only tested, but no table that's printed comes from here.
part of compaction

// Adds some pages that had no home, each as its own home. Only the polls above them can change.
//
// `all_pages` has to have every page and every home. Of its pages and folders, this returns at
// least those that the rules now send somewhere else, and send or sent to one that it has.
pub fn Election.recount(edit self, staying: [PageAddress], all_pages: Outline) -> List<Address> {
  // A folder sorts before those below it. So its votes are withdrawn while its poll still shows
  // what they were for, and in reverse, they're cast again once its poll is final.
  folders = Set.of(staying.flat_map(page => folders_above(page))).keys().sorted()
  for folder in folders { @vote_for_winners(folder, -1) }
  for page in staying { vote(edit @levels, page, page) }
  for folder in reverse folders { @vote_for_winners(folder, 1) }

  var changed = List<Address>()
  for folder in folders {
    @decide_again(folder, @redirects.resolve(folder), all_pages, edit changed)
  }

  changed
}

fn Election.vote_for_winners(edit self, folder: [u8], votes: Int) {
  poll = poll_in(folder, @levels) else return
  for winner in winners(poll) { vote(edit @levels, folder, winner, votes) }
}

// Decides a folder's rule again. If that sends it somewhere new, those below it inherit something
// else, so they're decided again too. `was` is where the rules used to send this page or folder.
fn Election.decide_again(
  edit self,
  address: [u8],
  was: [u8],
  all_pages: Outline,
  edit changed: List<Address>,
) {
  if poll_in(address, @levels) is some(poll) {
    _ = @redirects.rules.swap_remove(address)
    decide(edit @redirects, address, poll)
  }

  now = @redirects.resolve(address)
  if now == was { return }
  changed.push(address)

  // Visiting every name would cost as much as a new election. A subfolder whose name is in neither
  // place has no votes for what it inherits, then or now, so its decision stands.
  names = all_pages.shared_names(address, all_pages, was)
    + all_pages.shared_names(address, all_pages, now)
  for name in Set.of(names) {
    below = address + name
    was_below = @redirects.rules.get(below) else concat([was, name])
    @decide_again(below, was_below, all_pages, edit changed)
  }
}

fn poll_in(folder: [u8], levels: [Level]) -> read Poll? {
  (try levels.get(depth_of(folder))).get(folder)
}
