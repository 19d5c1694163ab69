// Reads back what the program prints, for the tests.
import ./redirects { Address, Table }

// Reads the lines below a heading, without their indent.
pub fn lines_under(title: Str, report: Str) -> List<Text> {
  block = report.split_text("\n\n").first_where(block => block.starts_with(title)) else return []
  block.lines()[1..].map(line => copy line[2..])
}

pub fn read_address(line: Str) -> Address {
  line.cut(' ').0.bytes.percent_decode() else panic("a bad escape in {line}")
}

pub fn read_rules(lines: [Text]) -> List<(Address, Address)> {
  lines.map(line => match line.words().list() {
    [from, "stays"] => (read_address(from), read_address(from))
    [from, "->", to] | [from, to] => (read_address(from), read_address(to))
    else => panic("{line} isn't a rule")
  })
}

pub fn read_table(lines: [Text]) -> Table { Table { rules: Map.of_pairs(read_rules(lines)) } }
