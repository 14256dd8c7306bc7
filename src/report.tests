// The proofs stop at the library's layout of a table.
test "each row is on a line of its own, whatever is in it" (names: List<Text>) {
  rows = names.map(name => row([name, "fonts/a b.otf", "the reason"]))
  lines = section("Heading", rows).lines()
  expect lines.size == if rows.is_empty() { 0 } else { rows.size + 1 }
  expect lines.count(line => line.ends_with("  fonts/a b.otf  the reason")) == rows.size
}
