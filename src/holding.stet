// Works out which pages with no home have to be held at their addresses.
//
// Holding the pages that one rule misleads can hand their folder to a rival rule that misleads
// others, and that can go on for hundreds of rounds. So a round only follows the routes that the
// last one changed, and only into the folders where they could still meet a page or a rule.
import ./compaction { Election, Homes }
import ./outline { Outline }
import ./redirects { Address, PageAddress, folders_above, most_redirects }

// The addresses that a browser is sent to, in order. If it isn't redirected, that's just its own.
type Route = List<Address>

type Search {
  homes: read Homes,
  homeless: Outline,
  known: Outline,  // every page and every home
  election: Election,
  held: Set<PageAddress> = Set(),
  routes: Map<Address, Route> = Map(),           // each folder's, when it was last followed
  watchers: Map<Address, Set<Address>> = Map(),  // whose routes depend on where an address is sent
}

// Holds all of the `homeless` pages that the smallest table misleads, and does so again until it
// misleads none. Returns the pages that were held.
//
// `misleads` takes a destination and a page, and has to be false unless `homes` has the
// destination.
pub fn pages_to_hold(
  homeless: [PageAddress],
  homes: Homes,
  misleads: fn(Address, PageAddress) -> Bool,
) -> Set<PageAddress> {
  var search = Search(homeless, homes)

  // Any other address starts out along with the folder above it.
  var suspects = search.election.redirects.rules.keys()
  loop {
    misled = search.find_misled(suspects, misleads)
    if misled.is_empty() { return search.held }
    suspects = search.hold(misled)
  }
}

fn Search.new(pages: [PageAddress], homes: Homes) -> Search {
  var homeless = Outline()
  for page in pages { homeless.add(page) }

  var known = copy homeless
  for page, home in homes {
    known.add(page)
    known.add(home)
  }

  Search { homes, homeless, known, election: Election(homes) }
}

// Returns the pages and folders whose routes may have changed.
fn Search.hold(edit self, pages: [PageAddress]) -> List<Address> {
  @held.extend(pages)
  changed = @election.recount(pages, @known)
  changed + changed.flat_map(address => @watchers.swap_remove(address)?.keys() else [])
}

// Looks at the suspects, and at whatever may have been taken along with them.
fn Search.find_misled(
  edit self,
  take suspects: List<Address>,
  misleads: fn(Address, PageAddress) -> Bool,
) -> List<PageAddress> {
  var misled = Set<PageAddress>()
  while suspects.pop() is some(address) {
    if not @homeless.has(address) or @held.has(address) { continue }

    route = @route_of(address)
    @watch(address, route)
    if not address.ends_with("/") {
      if misleads(route[0], address) or misleads(route[route.size - 1], address) {
        misled.add(address)
      }
    } else if @routes.put(address, route) != route {
      // A name that's at none of the stops leads to no page, unless it has a rule of its own.
      for stop in route {
        for name in @homeless.shared_names(address, @known, stop) {
          suspects.push(concat([address, name]))
        }
      }
    }
  }

  misled.keys()
}

fn Search.route_of(self, address: Address) -> Route {
  var route: Route = [@resolve(address)]
  for at in 1..most_redirects {
    next = @resolve(route[at - 1])
    if next == route[at - 1] { break }
    route.push(next)
  }

  route
}

// Where the whole table would send an address, with the pages' own rules too.
fn Search.resolve(self, address: Address) -> Address {
  if @held.has(address) { return copy address }
  if @homes.get(address) is some(home) { return copy home }
  @election.redirects.resolve(address)
}

// Makes an address a suspect as soon as its route changes.
fn Search.watch(edit self, address: [u8], route: Route) {
  // Such a route can only come to matter by its own rule or its folder's route, which are followed.
  if not route.any(stop => @known.has(stop)) { return }

  // An election only tells of changes at known addresses, and a longer route may pass others.
  var watched = copy route
  if route.size > 1 {
    watched += folders_above(address) + route.flat_map(stop => folders_above(stop))
  }

  for place in watched { @watchers.get_or_insert(place, Set()).add(address) }
}
