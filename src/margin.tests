import ./court

fn singles_margin(x: Int, y: Int) -> Margin {
  margin(court.Area.singles.lines.list(), 33_500, x, y)
}

test singles_margin {
  0, 0                   => Margin { micrometres: 4_148_500, line: :left_singles, corner: none }
  0, 11_885_000          => Margin { micrometres: 33_500, line: :far_baseline, corner: none }
  0, 11_918_500          => Margin { micrometres: 0, line: :far_baseline, corner: none }
  0, -11_918_501         => Margin { micrometres: -1, line: :near_baseline, corner: none }
  4_215_000, 11_880_000  => Margin { micrometres: -66_500, line: :right_singles, corner: none }
  -4_145_000, 11_925_000 => Margin { micrometres: -16_500, line: :far_baseline, corner: :left_singles }
}

// The court is a rectangle, so its nearest point is found by clamping.
test "the margin is the gap between the footprint and the court's edge" (x: i16, y: i16) {
  (wide, long) = (Int(x) * 400, Int(y) * 800)
  gap = F64(wide - wide.clamp(-4_115_000, 4_115_000))
    .hypot(F64(long - long.clamp(-11_885_000, 11_885_000)))
  depth = min(4_115_000 - wide.abs(), 11_885_000 - long.abs())
  expected = if depth >= 0 { F64(depth + 33_500) } else { 33_500.0 - gap }
  expect (F64(singles_margin(wide, long).micrometres) - expected).abs() <= 1.0
}
