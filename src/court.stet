// A regulation tennis court. The origin is on the ground under the middle of the net. Seen from the
// near end, x runs to the right, y runs away toward the far end, and z is up.

// Calls are decided in whole micrometres, so that no rounding can move a ball across a line.
pub type Micrometres = Int where -1_000_000_000 <= it <= 1_000_000_000

pub type Axis = x | y
pub type Sign = Int where it == -1 or it == 1
type Offset = Int where 0 <= it <= 11_885_000

// A line that a ball can be called against. `outward` is the direction along `axis` in which a ball
// is out, and `offset` is how far that way the line's outside edge is from the origin, in
// micrometres. The centre service line belongs to the boxes on both sides, so it has two entries.
// The net closes a service box, so that a serve which bounces on the server's side isn't in.
pub table Line     | label: Str         | axis: Axis | outward: Sign | offset: Offset {
  far_baseline     | "far-baseline"     | :y         | 1             | 11_885_000
  near_baseline    | "near-baseline"    | :y         | -1            | 11_885_000
  far_service      | "far-service"      | :y         | 1             | 6_400_000
  near_service     | "near-service"     | :y         | -1            | 6_400_000
  left_doubles     | "left-doubles"     | :x         | -1            | 5_485_000
  right_doubles    | "right-doubles"    | :x         | 1             | 5_485_000
  left_singles     | "left-singles"     | :x         | -1            | 4_115_000
  right_singles    | "right-singles"    | :x         | 1             | 4_115_000
  left_box_centre  | "left-box-centre"  | :x         | 1             | 25_000
  right_box_centre | "right-box-centre" | :x         | -1            | 25_000
  far_box_net      | "far-box-net"      | :y         | -1            | 0
  near_box_net     | "near-box-net"     | :y         | 1             | 0
}

// Returns how far a point is past the line's outside edge. It's negative on the inner side.
pub fn Line.overshoot(self, x: Micrometres, y: Micrometres) -> Int {
  @outward * (if @axis == :x { x } else { y }) - @offset
}

// A part of the court that a ball has to land in. The deuce box is on its receiver's right.
pub table Area | label: Str   | lines: [Line; 4] {
  singles      | "singles"    | [:far_baseline, :near_baseline, :left_singles, :right_singles]
  doubles      | "doubles"    | [:far_baseline, :near_baseline, :left_doubles, :right_doubles]
  far_deuce    | "far-deuce"  | [:far_service, :far_box_net, :left_singles, :left_box_centre]
  far_ad       | "far-ad"     | [:far_service, :far_box_net, :right_singles, :right_box_centre]
  near_deuce   | "near-deuce" | [:near_service, :near_box_net, :right_singles, :right_box_centre]
  near_ad      | "near-ad"    | [:near_service, :near_box_net, :left_singles, :left_box_centre]
}

pub type Lines = List<Line> where it.size > 0

pub type Problem = unknown_name | two_areas | no_room(Line, Line)

const line_width = 50_000  // In micrometres.

// Reads the names of areas and lines, separated by commas. A ball has to be inside all of them, so
// this refuses those that could only have been meant as a choice.
pub fn parse_lines(names: Str) -> Lines {
  var lines = List<Line>(), areas = Set<Area>()
  for name in names.split(',') {
    if Area.all.first_where(area => area.label == name) is some(area) {
      areas.add(area)
      for line in area.lines { lines.push_unique(line) }
    } else {
      lines.push_unique(
        Line.all.first_where(line => line.label == name) else fail Problem.unknown_name
      )
    }
  }

  if areas.size > 1 { fail Problem.two_areas }
  for line in lines {
    if lines.first_where(other => leave_no_room(line, other)) is some(other) {
      fail Problem.no_room(line, other)
    }
  }

  Lines.of(lines) else panic("there's always a first name")
}

fn leave_no_room(a: Line, b: Line) -> Bool {
  a.axis == b.axis and a.outward != b.outward and a.offset + b.offset <= line_width
}

pub fn names() -> Text {
  (Area.all.map(area => area.label) + Line.all.map(line => line.label)).join(", ")
}
