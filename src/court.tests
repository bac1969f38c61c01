// Returns the area's left, right, near and far edges in millimetres, by walking out from a point in
// it.
fn edges(area: Area, x: Int, y: Int) -> List<Int> {
  [(-1, 0), (1, 0), (0, -1), (0, 1)].map(((dx, dy)) => {
    var at = (x, y)
    while area.lines.all(line => line.overshoot((at.0 + dx) * 1000, (at.1 + dy) * 1000) <= 0) {
      at = (at.0 + dx, at.1 + dy)
    }

    if dx == 0 { at.1 } else { at.0 }
  })
}

// The court is 23.77 m by 8.23 m, or 10.97 m for doubles, and a service box is 6.40 m deep.
test "each area has its regulation size, and includes its lines" {
  expect edges(:singles, 0, 0) == [-4115, 4115, -11_885, 11_885]
  expect edges(:doubles, 0, 0) == [-5485, 5485, -11_885, 11_885]
  expect edges(:far_deuce, -2000, 3000) == [-4115, 25, 0, 6400]
  expect edges(:far_ad, 2000, 3000) == [-25, 4115, 0, 6400]
  expect edges(:near_deuce, 2000, -3000) == [-25, 4115, -6400, 0]
  expect edges(:near_ad, -2000, -3000) == [-4115, 25, -6400, 0]
}

test "each line and area is chosen by its own name" {
  for line in Line.all {
    expect parse_lines(line.name.replace("_", "-")) == [line].list()
  }

  for area in Area.all {
    expect parse_lines(area.name.replace("_", "-")) == area.lines.list()
  }
}

test "names can be combined, unless one is unknown or they conflict" {
  expect parse_lines("far-baseline,left-singles") == [Line.far_baseline, :left_singles].list()
  expect parse_lines("singles,far-baseline") == parse_lines("singles")
  expect parse_lines(each("", "singles,", "baseline", "singles,tramline")) fails :unknown_name
  expect parse_lines("far-deuce,singles") fails :two_areas
  expect parse_lines("far-ad,near-box-net") fails :no_room(:far_box_net, :near_box_net)
  expect parse_lines("left-singles,right-singles,far-box-net").size == 3
}

// Places a metre apart all over the court, none of which is near a line.
fn places_inside(lines: [Line]) -> List<(Int, Int)> {
  List
    .filled_by(10 * 24, i => (i % 10 * 1_000_000 - 4_500_000, i / 10 * 1_000_000 - 11_500_000))
    .filter(((x, y)) => lines.all(line => line.overshoot(x, y) < 0))
}

fn accepted(names: Str) -> List<Line>? {
  some(parse_lines(names)) catch _ { none }
}

test "whatever names are accepted together, there's somewhere that a ball is in" {
  labels = Area.all.map(area => area.label) + Line.all.map(line => line.label)
  for first in labels {
    for second in labels {
      if accepted("{first},{second}") is some(lines) { expect not places_inside(lines).is_empty() }
    }
  }
}

test "naming a second area never puts a ball that's in the first out" {
  (first, second) = (each(Area.all), each(Area.all))
  if accepted("{first.label},{second.label}") is some(lines) {
    expect places_inside(lines) == places_inside(first.lines)
  }
}
