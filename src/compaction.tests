import ./reshuffles { Folder }
import ./samples { rule_texts }

fn homes_of(moves: [(Str, Str)]) -> Homes {
  var homes = Homes()
  for (from, to) in moves { homes[from.bytes] = to.bytes }
  homes
}

fn rules_for(moves: [(Str, Str)]) -> List<Text> { rule_texts(smallest_table(homes_of(moves))) }

test "pages that stayed need no rules" {
  expect rules_for([]).is_empty()
  expect rules_for([("/a/x", "/a/x"), ("/y", "/y")]).is_empty()
}

test "a folder that moved takes one rule, and the narrowest that will do" {
  expect rules_for([("/a/b/x", "/c/b/x"), ("/a/b/y", "/c/b/y")]) == ["/a/b/ > /c/b/"]
  expect rules_for([("/a/b/x", "/c/b/x"), ("/a/y", "/c/y")]) == ["/a/ > /c/"]
  expect rules_for([("/a/b/x", "/c/b/x")]) == ["/a/b/x > /c/b/x"]
}

test "what stayed, was renamed or went elsewhere is an exception" {
  moves = [
    ("/a/1", "/b/1"),
    ("/a/2", "/b/2"),
    ("/a/3", "/b/3"),
    ("/a/stayed", "/a/stayed"),
    ("/a/old", "/b/new"),
    ("/a/c/1", "/d/1"),
    ("/a/c/2", "/d/2"),
  ]
  expect rules_for(moves)
    == ["/a/ > /b/", "/a/c/ > /d/", "/a/old > /b/new", "/a/stayed > /a/stayed"]
}

test "everything can move down a level, or up" {
  expect rules_for([("/x", "/kb/x"), ("/y", "/kb/y"), ("/kb/x", "/kb/x"), ("/kb/y", "/kb/y")])
    == ["/x > /kb/x", "/y > /kb/y"]
  expect rules_for([
    ("/x", "/kb/x"),
    ("/y", "/kb/y"),
    ("/z", "/kb/z"),
    ("/kb/x", "/kb/x"),
    ("/kb/y", "/kb/y"),
    ("/kb/z", "/kb/z"),
  ]) == ["/ > /kb/", "/kb/ > /kb/"]
  expect rules_for([("/kb/x", "/x"), ("/kb/y", "/y")]) == ["/kb/ > /"]
}

test "two folders can trade places" {
  expect rules_for([("/a/x", "/b/x"), ("/a/y", "/b/y"), ("/b/x", "/a/x"), ("/b/y", "/a/y")])
    == ["/a/ > /b/", "/b/ > /a/"]
}

type Name = w | x | y | b

// Tries every choice of rules for the folders, and adds one for each page that it gets wrong.
fn fewest_rules(homes: Homes) -> Int {
  var fewest = homes.size
  options = Folder.all.size + 1  // A folder is sent to any folder, or has no rule.
  for choice in 0..options.pow(Folder.all.size) {
    var redirects = Table {}
    for i, folder in Folder.all {
      if Folder.all.get(choice / options.pow(i) % options) is some(target) {
        redirects.rules[folder.path.bytes] = target.path.bytes
      }
    }

    wrong = homes.count((page, home) => redirects.resolve(page) != home)
    fewest = min(fewest, redirects.rules.size + wrong)
  }

  fewest
}

test "no table is smaller" (moves: List<(Folder, Folder, List<Name>, Name?)>) {
  var homes = Homes()
  for (from, to, names, new_name) in moves {
    for i, name in names {
      renamed = if i == 0 { new_name else name } else { name }
      homes["{from.path}{name.name}".bytes] = "{to.path}{renamed.name}".bytes
    }
  }

  redirects = smallest_table(homes)
  expect homes.all((page, home) => redirects.resolve(page) == home)
  expect redirects.rules.size == fewest_rules(homes)
}

type Segment = a | b
type DeepFolder = List<Segment> where it.size <= 5

fn path_of(folder: DeepFolder) -> Text { "/" + folder.map(segment => "{segment.name}/").join("") }

test "a deep tree takes no more rules than the table that rearranged it" (
  rules: List<(DeepFolder, DeepFolder)>,
  pages: List<(DeepFolder, Name)>,
) {
  var known = Table {}
  for (from, to) in rules.first_items(4) { known.rules[path_of(from).bytes] = path_of(to).bytes }

  var homes = Homes()
  for (folder, name) in pages {
    page: PageAddress = "{path_of(folder)}{name.name}".bytes
    homes[page] = known.resolve(page)
  }

  expect smallest_table(homes).rules.size <= known.rules.size
}

test "a recount gives the rules of a new election, and says what changed" (
  moves: List<(Folder, Folder, List<(Folder, Name)>)>,
  rounds: List<List<(Folder, Folder, Name)>>,
) {
  var homes = Homes()
  for (from, to, pages) in moves {
    for (folder, name) in pages {
      homes[page_in(from, folder, name)] = page_in(to, folder, name)
    }
  }

  held = rounds.map(pages => pages.map(((outer, folder, name)) => page_in(outer, folder, name)))
  pages = homes.keys() + homes.values() + held.join([])
  var all_pages = Outline()
  for page in pages { all_pages.add(page) }
  addresses = Set.of(pages.flat_map(page => folders_above(page) + [page]))

  var election = Election(homes)
  for round in held {
    earlier = copy election.redirects
    homeless = Set.of(round).keys().filter(page => not homes.has(page))
    changed = election.recount(homeless, all_pages)
    for page in homeless { homes[page] = page }
    expect election.redirects == Election(homes).redirects

    for address in addresses {
      (was, now) = (earlier.resolve(address), election.redirects.resolve(address))
      if was != now and (all_pages.has(was) or all_pages.has(now)) { expect changed.has(address) }
    }
  }
}

fn page_in(outer: Folder, folder: Folder, name: Name) -> PageAddress {
  "{outer.path}{folder.path[1..]}{name.name}".bytes
}

test "a folder whose votes were all withdrawn casts none" {
  homes = homes_of([
    ("/w", "/k/w"),
    ("/a/b/x", "/k/a/b/x"),
    ("/a/b/d/1", "/k/a/b/d/1"),
    ("/a/b/y", "/e/y"),
    ("/a/b/z", "/e/z"),
  ])
  held: List<PageAddress> = ["/a/b/d/2".bytes, "/a/b/d/3".bytes]
  pages = homes.keys() + homes.values() + held
  var all_pages = Outline()
  for page in pages { all_pages.add(page) }

  var election = Election(homes)
  expect election.redirects.resolve("/") == "/k/".bytes
  _ = election.recount(held, all_pages)
  expect election.redirects.resolve("/") == "/".bytes
}
