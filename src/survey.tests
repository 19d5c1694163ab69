import ./samples { file, tree, undated }

test "a survey reads back as it was saved" (pages: Pages) { expect decode(encode(pages)) == pages }

test "a survey that's cut short or has any byte changed is refused" {
  saved = encode(tree([("/a", file(1, "a")), ("/b/c", undated(2, "c"))]))
  for at in 0..saved.size {
    expected: Unreadable = if at < heading.size { :not_a_survey } else { :damaged }
    var changed = copy saved
    changed[at] ^= 1
    expect refusal(changed) == expected
    expect refusal(saved[..at]) == expected
  }
}

fn refusal(saved: [u8]) -> Unreadable? {
  _ = decode(saved) catch reason { return reason }
  none
}
