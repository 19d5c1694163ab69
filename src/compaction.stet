// Boils a list of pages and their homes down to the smallest table that sends each one home.
//
// It's an election in each folder, from the deepest up. A page that keeps its name votes for its
// folder to be replaced by the one that it went to. A subfolder votes in the same way for each of
// its own winners. Whichever of them it inherits, it needs its fewest rules, and anything else
// costs it exactly one more, so counting votes is counting the rules that are saved.
import ./outline { Outline }
import ./redirects { Address, PageAddress, Table, folders_above, split_last_name }

// Where each page has to be sent. One that mustn't be redirected is its own home.
pub type Homes = Map<PageAddress, PageAddress>

// The votes for each folder that might replace a given one.
type Poll = Map<Address, Int>

// The polls of the folders at one depth.
type Level = Map<Address, Poll>

// Every folder's poll, and the folders' rules that come of them.
pub type Election { levels: List<Level>, pub readonly redirects: Table }

pub fn smallest_table(homes: Homes) -> Table {
  claim every page, home in homes { result.destination(page) == home }

  // The folders' rules only make the table small. The pages' own rules make it right.
  var redirects = Election(homes).redirects
  for page, home in homes { redirects.send(page, home) }
  redirects
}

pub fn Election.new(homes: Homes) -> Election {
  levels = hold_polls(homes)
  var redirects = Table {}
  for level in levels {
    for folder, poll in level { decide(edit redirects, folder, poll) }
  }

  Election { levels, redirects }
}

// Gives a folder a rule if it needs one. The folders above it have to be decided first.
fn decide(edit redirects: Table, folder: [u8], poll: Poll) {
  inherited = redirects.resolve(folder)

  // Sorting by whether it's another folder breaks a tie in favor of leaving addresses alone.
  winner = winners(poll).min_by(target => (target != folder, target[..])) else return

  // A rule has to save more than itself. If it only breaks even, narrower rules do as well, and
  // catch fewer addresses that nobody surveyed.
  if poll[winner] > (poll.get(inherited) else 0) + 1 { redirects.rules[folder] = winner }
}

// Returns the polls by depth, starting with the top folder's.
fn hold_polls(homes: Homes) -> List<Level> {
  var levels = List<Level>()
  for page, home in homes { vote(edit levels, page, home) }
  for depth in reverse 0..levels.size {
    for folder, poll in copy levels[depth] {
      for winner in winners(poll) { vote(edit levels, folder, winner) }
    }
  }

  levels
}

// Makes some pages that had no home their own homes, and counts again only where that matters.
//
// `known` has to have every page and every home. Of its pages and folders, this returns at least
// those that the rules now send somewhere else, and send or sent to one that it has.
pub fn Election.hold(edit self, pages: [PageAddress], known: Outline) -> List<Address> {
  // A folder sorts before those below it, so its votes are withdrawn before its poll changes.
  folders = Set.of(pages.flat_map(page => folders_above(page))).keys().sorted()
  for folder in folders { @vote_for_winners(folder, -1) }
  for page in pages { vote(edit @levels, page, page) }
  for folder in reverse folders { @vote_for_winners(folder, 1) }

  var changed = List<Address>()
  for folder in folders {
    @decide_again(folder, @redirects.resolve(folder), known, edit changed)
  }

  changed
}

fn Election.vote_for_winners(edit self, folder: [u8], votes: Int) {
  poll = poll_in(folder, @levels) else return
  for winner in winners(poll) { vote(edit @levels, folder, winner, votes) }
}

// `was` is where the rules used to send this page or folder.
fn Election.decide_again(
  edit self,
  address: [u8],
  was: [u8],
  known: Outline,
  edit changed: List<Address>,
) {
  if poll_in(address, @levels) is some(poll) {
    _ = @redirects.rules.swap_remove(address)
    decide(edit @redirects, address, poll)
  }

  now = @redirects.resolve(address)
  if now == was { return }
  changed.push(address)

  // A subfolder whose name is in neither place has no votes for what it inherits, then or now.
  names = known.shared_names(address, known, was) + known.shared_names(address, known, now)
  for name in Set.of(names) {
    below = address + name
    @decide_again(below, @redirects.rules.get(below) else concat([was, name]), known, edit changed)
  }
}

// Votes for the rule on the folder above `from` that would send it to `to`, if there's such a rule.
fn vote(edit levels: List<Level>, from: [u8], to: [u8], votes: Int = 1) {
  (folder, name) = split_last_name(from) else return
  (target, new_name) = split_last_name(to) else return
  if name != new_name { return }

  depth = depth_of(folder)
  levels.grow_to(depth + 1, Map())
  levels[depth].get_or_insert(folder, Map()).get_or_insert(target, 0) += votes
}

fn poll_in(folder: [u8], levels: [Level]) -> read Poll? {
  (try levels.get(depth_of(folder))).get(folder)
}

fn depth_of(folder: [u8]) -> Int { folder.count(byte => byte == '/') - 1 }

// There are none if every vote has been withdrawn.
fn winners(poll: Poll) -> List<Address> {
  most = poll.values().max()
  poll.filter_map((target, votes) => if votes == most and votes > 0 { target } else { none })
}
