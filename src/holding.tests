import random

// Makes the whole table again for each round.
fn plainly_held(
  homeless: [PageAddress],
  take homes: Homes,
  misleads: fn(Address, PageAddress) -> Bool,
) -> Set<PageAddress> {
  loop {
    redirects = compaction.smallest_table(homes)
    misled = homeless.filter(
      page => not homes.has(page)
        and (misleads(redirects.resolve(page), page) or misleads(redirects.follow(page), page))
    )
    if misled.is_empty() { return Set.of(homeless.filter(page => homes.has(page))) }
    for page in misled { homes[page] = page }
  }
}

fn maybe(edit rng: random.Rng, folder: Str) -> Text {
  if rng.chance(0.3) { folder } else { "" }
}

// Batches of pages go from three folders to later ones. They're of much the same size, so the rules
// often change hands, and send a browser on to each other.
test "the same pages are held as if the whole table were made for each round" (seed: u64) {
  var rng = random.new(seed)
  var homes = Homes(), missing = Set<PageAddress>(), strangers = List<PageAddress>()
  for batch in 0..rng.between(3, 9) {
    source = rng.below(3)
    target = rng.between(source + 1, 4)
    from = if rng.chance(0.1) { "/" } else { "/{source}/{maybe(edit rng, "a/")}" }
    to = "/{if target < 3 { target } else { 3 + batch }}/{maybe(edit rng, "a/")}"
    for page in 0..rng.between(6, 7) {
      rest = "{maybe(edit rng, "a/")}moved{batch}-{page}"
      homes["{from}{rest}".bytes] = "{to}{rest}".bytes
    }

    // Holding these takes the subfolder's vote from its batch.
    homes["{from}sub{batch}/index".bytes] = "{to}sub{batch}/index".bytes
    for name in ["links", "notes"] {
      missing.add("{from}sub{batch}/{name}".bytes)
      if rng.chance(0.9) { strangers.push("{to}sub{batch}/{name}".bytes) }
    }

    for _ in 0..3 {
      missing.add("{from}{maybe(edit rng, "a/")}{maybe(edit rng, "b/")}{rng.below(4)}.md".bytes)
      strangers.push("{to}{maybe(edit rng, "a/")}{maybe(edit rng, "b/")}{rng.below(4)}.md".bytes)
    }
  }

  for page in strangers { homes[page] = page }
  homeless = missing.keys().filter(page => not homes.has(page))
  expect pages_to_hold(homeless, homes, (to, _) => homes.has(to))
    == plainly_held(homeless, homes, (to, _) => homes.has(to))
}

test "a page is held once a rival rule misleads it, even three redirects on" {
  var homes = Homes()
  for (from, to) in [(1, 2), (2, 3), (2, 4), (4, 5)] {
    for page in 0..5 {
      homes["/{from}/to{to}-{page}".bytes] = "/{to}/to{to}-{page}".bytes
    }
  }

  // Holding the two pages in /2/sub/ hands /2/ from /3/ to /4/.
  homes["/2/extra".bytes] = "/4/extra".bytes
  homes["/2/sub/index".bytes] = "/3/sub/index".bytes
  for page in ["x", "y"] { homes["/start/{page}".bytes] = "/1/a/{page}".bytes }
  for page in ["/3/sub/links", "/3/sub/notes", "/5/a/gone"] { homes[page.bytes] = page.bytes }

  homeless: List<PageAddress> = ["/2/sub/links".bytes, "/2/sub/notes".bytes, "/start/gone".bytes]
  expect pages_to_hold(homeless, homes, (to, _) => homes.has(to)) == Set.of(homeless)
}
