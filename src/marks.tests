fn hole(column: grid.Column, row: grid.Row, reading: depth.Depth) -> Mark {
  Mark { symbol: borehole, site: Sample { plot: Plot { column, row }, depth: reading } }
}

// Returns the rows that aren't blank. The rig is at the center.
fn drawn(marks: [Mark]) -> List<Text> {
  var frame = Frame.new((80, 20))
  draw(edit frame, marks, grid.center)
  frame.text().lines().filter(line => not line.is_blank()).map(line => "{line.trim()}")
}

expect drawn([]) == ["[+]"]

test "a label sits beside its mark, and moves aside for the edge, the rig and other marks" {
  expect drawn([hole(3, 3, 314)]) == ["●31.4", "[+]"]
  expect drawn([hole(39, 3, 314)]) == ["31.4●", "[+]"]
  expect drawn([hole(20, 10, 314)]) == ["31.4", "[●]"]
  expect drawn([hole(18, 10, 314)]) == ["31.4●  [+]"]
  expect drawn([hole(3, 3, 314), hole(4, 3, 95)]) == ["31.4● ●9.5", "[+]"]
}

test "in a crowd, every mark is shown and no label is garbled" (places: List<(u8, u8)>) {
  plots = Set.of(places.first_items(8).map(((across, down)) => (18 + across % 5, 9 + down % 3)))
  text = drawn(plots.map(((column, row)) => hole(column, row, 314))).join("\n")
  expect text.count("●") == plots.size
  expect not text.replace("31.4", "x").bytes.any(byte => byte.is_digit())
  expect not text.contains("31.431.4")
}
