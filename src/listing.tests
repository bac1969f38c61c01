import ./ellipse { Ellipse }

// All times here are in milliseconds. A call's flights are fitted to the pairs at `fitted`.
fn call(ms: Int, fitted: [Int]) -> Turn {
  landing = Landing {
    ellipse: Ellipse { x: 0, y: 0, xx: 1, xy: 0, yy: 1 },
    pair_count: fitted.size,
    fitted_times: fitted.map(time => time * 1ms),
  }

  Turn { time: ms * 1ms, finding: :landed(landing) }
}

fn doubt(ms: Int, why: Doubt = :scattered) -> Turn {
  Turn { time: ms * 1ms, finding: :doubtful(why) }
}

fn volley(ms: Int) -> Turn { Turn { time: ms * 1ms, finding: :in_the_air } }

fn gap(start: Int, end: Int) -> Period { Period { start: start * 1ms, end: end * 1ms } }

fn times_listed(found: List<Turn>, hiding: [Period] = []) -> List<Int> {
  merged(found, hiding).map(event => event.time.ms())
}

test "one NO CALL stands for two turns within 0.2 s" {
  expect times_listed([doubt(300), doubt(500)]) == [300]
  expect times_listed([doubt(300), doubt(501)]) == [300, 501]
}

test "a turn in the air gives way to any other that's close" {
  expect times_listed([volley(300), each(doubt(400), call(400, []))]) == [400]
  expect times_listed([each(volley(300), doubt(300), call(300, [])), volley(400)]) == [300]
}

test "a call stands for a doubtful turn only if its flight runs through it" {
  expect times_listed([call(300, [320, 340, 420]), doubt(400)]) == [300]
  expect times_listed([call(300, [320, 340]), doubt(400)]) == [300, 400]
  expect times_listed([doubt(200), call(300, [160, 180, 220])]) == [300]
  expect times_listed([doubt(200), call(300, [180, 220])]) == [200, 300]
}

test "frames that stop just after a call add no NO CALL" {
  expect times_listed([call(300, []), doubt(400, :too_few_after)]) == [300]
  expect times_listed([doubt(200, :too_few_after), call(300, [])]) == [200, 300]
}

test "a call is never dropped for a later one" {
  expect times_listed([call(300, []), call(400, [260, 280, 320])]) == [300, 400]
}

test "a short gap beside a call is listed unless the call's flight began before it" {
  expect times_listed([call(300, [140, 260])], [gap(140, 260)]) == [300]
  expect times_listed([call(300, [260])], [gap(140, 260)]) == [200, 300]
  expect times_listed([call(300, [260])], [gap(340, 500)]) == [300]
  expect times_listed([call(300, [260])], [gap(340, 502)]) == [300, 421]
}

test "a NO CALL stands for a short gap beside it, and a turn in the air doesn't" {
  expect merged([doubt(300)], [gap(300, 700)]).map(event => event.gaps()) == [[gap(300, 700)]]
  expect times_listed([doubt(300)], [gap(300, 702)]) == [300, 501]
  expect times_listed([volley(300)], [gap(300, 400)]) == [300, 350]
}

test "gaps within 0.2 s of each other are listed as one" {
  expect merged([], [gap(0, 100), gap(300, 400), gap(601, 700)]).map(event => event.gaps())
    == [[gap(0, 400)], [gap(601, 700)]]
}
