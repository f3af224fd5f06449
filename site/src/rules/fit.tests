import ./samples { plain, pointed, square }

fn at_twelve_and_a_half(block: Block) -> Fit { judge(block, square(100), Limits {}) }

test "a block within the tolerance is sewn as it is, with or without points" {
  expect at_twelve_and_a_half(plain(100, 100)) == :fits(:as_is)
  expect at_twelve_and_a_half(pointed(101, 101)) == :fits(:as_is)
}

test "past the tolerance, both sides are trimmed to the exact size" {
  expect at_twelve_and_a_half(plain(102, 101)) == :fits(:trim(2, 1))
  expect at_twelve_and_a_half(plain(100, 108)) == :fits(:trim(0, 8))
  expect at_twelve_and_a_half(plain(100, 109)) == :too_big(9)
}

test "points are never trimmed" {
  expect at_twelve_and_a_half(pointed(102, 100)) == :would_lose_points(2)
}

test "no tolerance lets in a block that's an eighth short on one side" {
  expect judge(plain(104, 99), square(100), Limits { tolerance: 4 }) == :too_small(1)
}

test "an oblong block may be turned, and its trim is given as it was measured" {
  oblong = Dimensions { width: 52, height: 100 }
  expect judge(plain(54, 103), oblong, Limits {}) == :fits(:trim(2, 3))
  expect judge(plain(103, 54), oblong, Limits {}) == :fits(:trim(3, 2))
}
