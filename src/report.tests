import math { tau }
import random
import ./court
import ./ellipse { Ellipse }

test millimetres {
  0           => "0.0 mm"
  49          => "0.0 mm"
  50          => "0.1 mm"
  -1          => "-0.0 mm"
  -11_911_950 => "-11912.0 mm"
}

// Describes a bounce that's this many micrometres past the far baseline, in a circle of 10 mm.
fn headline(past: Int) -> Text {
  ellipse = Ellipse { x: 0, y: 11_885_000 + past, xx: 100_000_000, xy: 0, yy: 100_000_000 }
  describe_call(
    Landing { ellipse, pair_count: 9, fitted_times: [] },
    [court.Line.far_baseline],
    33_500,
  ).lines()[0]
}

test headline {
  23_500 => "IN by 10.0 mm"
  23_501 => "TOO CLOSE to call (margin +10.0 mm)"
  33_500 => "TOO CLOSE to call (margin +0.0 mm)"
  33_501 => "TOO CLOSE to call (margin -0.0 mm)"
  43_500 => "TOO CLOSE to call (margin -10.0 mm)"
  43_501 => "OUT by 10.0 mm"
}

fn numbers_in(line: Str) -> List<F64> {
  line.words().filter_map(word => word.trim_prefix("±").trim_suffix("°").to_float())
}

fn whole(x: F64) -> Int { x.round().to_int() else panic("it's finite") }

test "the printed axes are those of the ellipse, to the last digit" (seed: u64) {
  var rng = random.new(seed)
  short = 2.0 + 100.0 * rng.float()
  (long, angle) = (short * (1.1 + 30.0 * rng.float()), tau * rng.float())
  (sin, cos) = (angle.sin(), angle.cos())
  ellipse = Ellipse {
    x: 0,
    y: 0,
    xx: whole(1e6 * ((long * cos).powi(2) + (short * sin).powi(2))),
    xy: whole(1e6 * (long * long - short * short) * sin * cos),
    yy: whole(1e6 * ((long * sin).powi(2) + (short * cos).powi(2))),
  }

  printed = describe_call(
    Landing { ellipse, pair_count: 9, fitted_times: [] },
    [court.Line.far_baseline],
    33_500,
  )
  [printed_long, printed_short, degrees] = numbers_in(printed.lines()[3]) else panic("{printed}")
  expect (printed_long - long).abs() < 0.051 and (printed_short - short).abs() < 0.051
  expect degrees.abs() <= 90.0
    and (degrees.to_radians() - angle).sin().abs() < F64(0.051).to_radians()
}
