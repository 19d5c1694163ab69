// Writes a plan out for the editors, and its table for a web server.
import ./fates { Fate, Findings, Lead }
import ./pages { Pages }
import ./plan { Plan }
import ./redirects { Address, PageAddress, Table }
import ./skipping { Skipped }

// Each rule on a line: its prefix, a tab and the replacement.
pub fn table_text(redirects: Table) -> Text {
  sorted_rules(redirects).map(((from, to)) => "{escaped(from)}\t{escaped(to)}\n").join("")
}

// What the editors are told along with the table.
pub fn table_remarks(plan: Plan, after: Pages) -> Text {
  "{summary(plan)}\n" + hidden_section(plan, after)
}

fn summary(plan: Plan) -> Text {
  fates = plan.findings.fates.values()
  stayed = fates.count(fate => fate is :stayed)
  moved = fates.count(fate => fate is :moved(_))
  vanished = fates.count(fate => fate is :vanished)
  ambiguous = fates.count(fate => fate is :ambiguous(_))
  "{fates.size.with_noun("page", "pages")} surveyed: {stayed.with_commas()} stayed put, "
    + "{moved.with_commas()} moved, {vanished.with_commas()} vanished, "
    + "{ambiguous.with_commas()} with several possible successors."
}

pub fn full_text(plan: Plan, after: Pages) -> Text {
  "{summary(plan)}\n"
    + section("Redirects (the longest matching prefix wins)", rule_lines(plan.redirects))
    + section("Vanished", vanished_lines(plan, after))
    + section("Several possible successors", ambiguous_lines(plan, after))
    + hidden_section(plan, after)
    + section("Moved and edited", edited_lines(plan.findings))
}

fn hidden_section(plan: Plan, after: Pages) -> Text {
  lines = hidden_pages(plan, after).map(address => escaped(address))
  section("Redirected, though another page now has the address", lines)
}

fn section(title: Str, lines: [Text]) -> Text {
  if lines.is_empty() { return "" }
  "\n{title}:\n" + lines.map(line => "  {line}\n").join("")
}

fn sorted_rules(redirects: Table) -> List<(Address, Address)> {
  redirects.rules.map((from, to) => (from, to)).sorted()
}

fn rule_lines(redirects: Table) -> List<Text> {
  sorted_rules(redirects).map(((from, to)) => if from == to {
    "{escaped(from)} stays"
  } else {
    "{escaped(from)} -> {escaped(to)}"
  })
}

fn addresses_where(plan: Plan, is_wanted: fn(Fate) -> Bool) -> List<PageAddress> {
  plan.findings.fates.filter((_, fate) => is_wanted(fate)).keys().sorted()
}

fn vanished_pages(plan: Plan) -> List<PageAddress> {
  claim every address: PageAddress {
    result.has(address) == (plan.findings.fates.get(address) is some(:vanished))
  }

  addresses_where(plan, fate => fate is :vanished)
}

fn vanished_lines(plan: Plan, after: Pages) -> List<Text> {
  vanished_pages(plan).map(
    address => escaped(address)
      + if after.has(address) { " (another page took its address)" } else { "" }
  )
}

// Pages with the same candidates are listed together, or a thousand copies of a template would
// take a million lines.
data Group { pages: List<PageAddress>, successors: List<PageAddress> }

fn ambiguous_groups(findings: Findings) -> List<Group> {
  claim every address, fate in findings.fates {
    (fate is :ambiguous(_)) == any group in result { group.pages.has(address) }
  }

  // A page is listed with all of its possible successors, and no others.
  claim every group in result {
    every address in group.pages {
      findings.fates.get(address) is some(:ambiguous(lead))
        and findings.candidates.get(lead) is some(candidates)
        and every to: PageAddress { group.successors.has(to) == candidates.has(to) }
    }
  }

  var by_lead = Map<Lead, List<PageAddress>>()
  addresses = findings.fates.keys().sorted()
  for at, address in addresses {
    invariant every lead, pages in by_lead {
      every page in pages { findings.fates.get(page) == some(Fate.ambiguous(lead)) }
    }

    invariant every page in addresses[..at] {
      if findings.fates.get(page) is some(:ambiguous(lead)) {
        by_lead.get(lead) is some(pages) and pages.has(page)
      }
    }

    if findings.fates[address] is :ambiguous(lead) { by_lead.get_or_insert(lead, []).push(address) }
  }

  by_lead.map((lead, pages) => Group {
    pages,
    successors: findings.possible_successors(lead).keys().sorted(),
  })
}

fn ambiguous_lines(plan: Plan, after: Pages) -> List<Text> {
  ambiguous_groups(plan.findings).flat_map(
    group => group.pages.map(address => ambiguous_line(address, plan.redirects, after))
      + group.successors.map(successor => "  may be {escaped(successor)}")
  )
}

fn ambiguous_line(address: PageAddress, redirects: Table, after: Pages) -> Text {
  if after.has(address) { return "{escaped(address)} (a different file is there now)" }
  destination = redirects.resolve(address)
  if not after.has(destination) { return escaped(address) }
  "{escaped(address)} (a folder's rule takes it to {escaped(destination)})"
}

fn hidden_pages(plan: Plan, after: Pages) -> List<PageAddress> {
  claim every address: PageAddress {
    result.has(address)
      == (after.has(address) and plan.findings.fates.get(address) is some(:moved(_)))
  }

  addresses_where(plan, fate => fate is :moved(_)).filter(address => after.has(address))
}

pub proof fn every_hidden_page_is_listed(before: Pages, after: Pages, skipped: Skipped) {
  require skipped.is_apart_from(before) and skipped.is_apart_from(after)
  claim every address, _ in after {
    if plan.make_plan(before, after, skipped) returns made {
      made.redirects.destination(address) == address or hidden_pages(made, after).has(address)
    }
  }
}

fn edited_lines(findings: Findings) -> List<Text> {
  findings.edited.keys().sorted().map(address => {
    :moved(to) = findings.fates[address] else panic("only a page that moved is listed as edited")
    share = findings.edited[address]
    "{escaped(address)} -> {escaped(to)} ({share.kept} of {share.own} lines)"
  })
}

// Writes %XX, as a URL does, for whatever could break a line, a column, a link or a terminal.
fn escaped(address: [u8]) -> Text {
  var text = "", at = 0
  while at < address.size {
    if address.decode_char(at) is some((char, size)) and not needs_escape(char) {
      text.push_char(char)
      at += size
    } else {
      text.add("%{Int(address[at]).hex(2).upper_ascii()}")
      at += 1
    }
  }

  text
}

fn needs_escape(char: Char) -> Bool {
  char is ' ' | '%' | '?' | '#' | '\\' or char.is_unsafe_to_print()
}
