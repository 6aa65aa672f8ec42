type CellWidth = Int where 1 <= it <= 300

test "a table's line has its own cells, and a bounded gap after each" (
  widths: List<(CellWidth, CellWidth, CellWidth)>,
) {
  rows = widths.map(((a, b, c)) => ["a".repeat(a), "b".repeat(b), "c".repeat(c)].list())
  table_text = indented(rows)
  lines = table_text.lines()
  expect lines.size == rows.size
  for at, line in lines {
    expect line.words().map(word => copy word) == rows[at]
    expect not line.contains(" ".repeat(82))
  }

  // Cells that fit on a screen still line up.
  short_lines = lines.filter(line => line.count("a") <= 80 and line.count("b") <= 80)
  expect short_lines.all(line => line.find('c') == short_lines[0].find('c'))
}
