// The court markings that a camera is calibrated from.
import vectors { Vec3, vec3 }
import ./court { Line }

// A mark is where a line across the court meets one along it. It's the point where their outside
// edges meet, except that a centre line, or the centre mark on a baseline, counts by its middle.
pub type Mark { pub readonly across: Line, along: Line? }

pub fn Mark.all() -> List<Mark> {
  var marks = List<Mark>()
  for across in [Line.far_baseline, :far_service, :near_service, :near_baseline] {
    marks.push(Mark { across, along: none })
    for along in [Line.left_singles, :right_singles] { marks.push(Mark { across, along }) }
    if across is :far_baseline | :near_baseline {
      for along in [Line.left_doubles, :right_doubles] { marks.push(Mark { across, along }) }
    }
  }

  marks
}

pub fn Mark.label(self) -> Text { "{@across.label}/{@along?.label else "centre"}" }

pub fn Mark.named(label: Str) -> Mark? { Mark.all().first_where(mark => mark.label() == label) }

// In metres.
pub fn Mark.position(self) -> Vec3<F64> { vec3(@along.map(edge) else 0.0, edge(@across), 0.0) }

fn edge(line: Line) -> F64 { F64(line.outward * line.offset) / 1e6 }

test "a mark is named after its two lines" {
  expect Mark.all().size == 16
  expect Mark.named("far-baseline/left-doubles")?.position() == vec3(-5.485, 11.885, 0.0)
  expect Mark.named("near-service/centre")?.position() == vec3(0.0, -6.4, 0.0)
  expect Mark.named("near-service/left-doubles") is none
}
