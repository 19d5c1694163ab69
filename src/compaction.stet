// Boils a list of pages and their homes down to the smallest table that sends each one home.
//
// It's an election in each folder, from the deepest up. A page that keeps its name votes for its
// folder to be replaced by the one that it went to. A subfolder votes in the same way for each of
// its own winners. Whichever of them it inherits, it needs its fewest rules, and anything else
// costs it exactly one more, so counting votes is counting the rules that are saved.
//
// This file has the first count. recounting.stet brings an election up to date as pages are added.
part recounting

import ./outline { Outline }
import ./redirects { Address, PageAddress, Table, folders_above, split_last_name }

// Where each page has to be sent. One that mustn't be redirected is its own home.
pub type Homes = Map<PageAddress, PageAddress>

// The votes for each folder that might replace a given one.
type Poll = Map<Address, Int>

// The polls of the folders at one depth.
type Level = Map<Address, Poll>

// Every folder's poll, and the folders' rules that come of them.
pub type Election { levels: List<Level>, pub readonly redirects: Table }

pub fn smallest_table(homes: Homes) -> Table {
  claim every page, home in homes { result.destination(page) == home }

  // The folders' rules only make the table small. The pages' own rules make it right.
  var redirects = Election(homes).redirects
  for page, home in homes { redirects.send(page, home) }
  redirects
}

pub fn Election.new(homes: Homes) -> Election {
  levels = count_votes(homes)
  var redirects = Table {}
  for level in levels {
    for folder, poll in level { decide(edit redirects, folder, poll) }
  }

  Election { levels, redirects }
}

// Gives a folder a rule if it needs one. The folders above it have to be decided first.
fn decide(edit redirects: Table, folder: [u8], poll: Poll) {
  inherited = redirects.resolve(folder)

  // Sorting by whether it's another folder breaks a tie in favor of leaving addresses alone.
  winner = winners(poll).min_by(target => (target != folder, target[..])) else return

  // A rule has to save more than itself. If it only breaks even, narrower rules do as well, and
  // catch fewer addresses that nobody surveyed.
  if poll[winner] > (poll.get(inherited) else 0) + 1 { redirects.rules[folder] = winner }
}

// Returns the polls by depth, starting with the top folder's.
fn count_votes(homes: Homes) -> List<Level> {
  var levels = List<Level>()
  for page, home in homes { vote(edit levels, page, home) }
  for depth in reverse 0..levels.size {
    for folder, poll in copy levels[depth] {
      for winner in winners(poll) { vote(edit levels, folder, winner) }
    }
  }

  levels
}

// Votes for the rule on the folder above `from` that would send it to `to`, if there's such a rule.
// A recount withdraws a vote by casting -1.
fn vote(edit levels: List<Level>, from: [u8], to: [u8], votes: Int = 1) {
  (folder, name) = split_last_name(from) else return
  (target, new_name) = split_last_name(to) else return
  if name != new_name { return }

  depth = depth_of(folder)
  levels.grow_to(depth + 1, Map())
  levels[depth].get_or_insert(folder, Map()).get_or_insert(target, 0) += votes
}

fn depth_of(folder: [u8]) -> Int { folder.count(byte => byte == '/') - 1 }

// There are none if a recount has withdrawn every vote.
fn winners(poll: Poll) -> List<Address> {
  most = poll.values().max()
  poll.filter_map((target, votes) => if votes == most and votes > 0 { target } else { none })
}
