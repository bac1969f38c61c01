import ./points { film, later }
import ./scene { left, right }

test "the best lead is near the true offset, whatever its size" {
  offset = each(0s, -317ms, 1799330000s)
  (a, b) = points.sweeps(film(left, 1, 0s, 3s), later(film(right, 1, 1004ms, 4s, 50), offset))
  best = leads(a, b)[0]
  expect (best.offset - offset).abs() < 5ms
  expect 1s <= best.period.start < 1500ms and 2500ms < best.period.end <= 3s
}

test "a shot that's shown twice gives two leads" {
  shot = film(left, 1, 500ms, 1200ms)
  (a, b) = points.sweeps(shot + later(shot, 3s), film(right, 1, 503ms, 1200ms))
  found = leads(a, b).first_items(2).map(lead => lead.offset).sorted()
  expect (found[0] + 3s).abs() < 5ms and found[1].abs() < 5ms
}

test "an empty track gives no leads" {
  (a, b) = points.sweeps(film(left, 1, 0s, 1s), [])
  expect leads(a, b).is_empty() and leads(b, a).is_empty()
}
