// Returns the index of each turn in heights that are `step` apart, in millimetres above the ground.
// Only the first `trusted` of them are trusted, if that's given.
fn turns_in(millimetres: [Int], step: Duration = 33ms, trusted: Int? = none) -> List<Int> {
  heights = List.filled_by(millimetres.size, i => Height {
    time: i * step,
    metres: F64(millimetres[i]) / 1000.0,
    deviation: 0.008,
    is_trusted: i < (trusted else millimetres.size),
  })

  lowest_points(heights, 0.0).map(lowest => lowest.time / step)
}

test "a plain bounce is one turn, and a stroke high in the air is none" {
  expect turns_in([]) == []
  expect turns_in([700, 510, 310, 100, 80, 220, 350, 470]) == [4]
  expect turns_in([1700, 1510, 1310, 1100, 1080, 1220, 1350, 1470]) == []
}

test "a ball that's stopped as it bounces has a turn there, even if it never rises" {
  expect turns_in([700, 510, 310, 100, 80, 110, 110, 100, 80, 50, 10, 40, 70]) == [4, 10]
  expect turns_in([700, 510, 310, 130, 120, 115, 100, 80, 50, 10, 40, 70]) == [4, 9]
}

test "a ball whose fall is slowed well clear of the ground has no turn there" {
  expect turns_in([900, 750, 590, 430, 425, 410, 380, 340, 290, 230, 160, 80, 0, 60]) == [12]
}

test "a kink in heights that aren't trusted isn't a turn" {
  millimetres = [700, 510, 310, 130, 120, 115, 100, 80, 50]
  expect turns_in(millimetres) == [4, 8]
  expect turns_in(millimetres, trusted: 3) == [8]
}

test "a turn that's seen high up counts if the ball could have landed between two heights" {
  expect turns_in([3000, 1750, 520, 530, 1450, 2350], 50ms) == [2]
  expect turns_in([3000, 1750, 530, 520], 50ms) == [3]
  expect turns_in([1100, 820, 520, 530, 730, 900], 50ms) == []
}
