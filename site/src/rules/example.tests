import ./pass_table

test "the example is a table that the page can read" {
  passes = pass_table.read_passes(table_text(1_800_000_000), 0)
  expect passes.map(pass => (pass.start - 1_800_000_000) / 60) == [0, 95, 680]
  expect passes.map(pass => pass.peak().elevation) == [548, 220, 708]
  expect passes.all(pass => 600 <= pass.seconds() <= 720)
}
