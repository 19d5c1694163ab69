fn table_of(rules: [(Str, Str)]) -> Table {
  Table { rules: Map.of(rules, ((from, to)) => (copy from.bytes, copy to.bytes)) }
}

fn resolved(rules: [(Str, Str)], address: Str) -> Text {
  table_of(rules).resolve(address).utf8_lossy()
}

test "the longest matching prefix wins, in whatever order the rules come" {
  rules = [("/a/b/", "/y/"), ("/a/b/keep", "/a/b/keep"), ("/a/", "/x/")]
  expect resolved(rules, "/a/page") == "/x/page"
  expect resolved(rules, "/a/b/c/page") == "/y/c/page"
  expect resolved(rules, "/a/b/keep") == "/a/b/keep"
  expect resolved(rules, "/other") == "/other"
}

test "a rule matches whole names only" {
  rules = [("/doc/", "/x/"), ("/faq", "/y")]
  address = each("/docs/page", "/doc", "/faq.md", "/faq/page")
  expect resolved(rules, address) == address
}

test "a rule is applied once" {
  expect resolved([("/a/", "/b/"), ("/b/", "/c/")], "/a/page") == "/b/page"
  expect resolved([("/", "/kb/")], "/page") == "/kb/page"
}

test "a browser follows one redirect after another, and gives up on a loop" {
  expect table_of([("/a/", "/b/"), ("/b/", "/c/")]).follow("/a/page") == "/c/page".bytes
  expect table_of([("/a/", "/b/"), ("/b/", "/a/")]).follow("/a/page") == "/a/page".bytes
  expect table_of([("/", "/kb/")]).follow("/page") == "{"/kb".repeat(20)}/page".bytes
}
