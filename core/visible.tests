test "any choice of lanes is written in order, after what's there" (kept: u64, at: u8) {
  var levels = [Level(0); lanes], visible = Visible()
  for lane in 0..lanes { levels[lane] = Level(200 - lane) }
  visible.grow_to(Int(at) + lanes)
  visible.truncate(visible.write_lanes(at, kept, List.filled_by(lanes, lane => Id(lane)), levels))

  expected = List.filled_by(lanes, lane => Id(lane)).filter(lane => ((kept >> lane) & 1) == 1)
  expect visible.ids == List.filled(at, Id(0)) + expected
  expect visible.levels == List.filled(at, Level(0)) + expected.map(lane => Level(200 - lane))
}
