import ./pile { Pile }
import ./samples { day_with_piles, pile_of_two, plain, pointed, square }

test "the suggested pile is the one that suits the most spares, and never just one" {
  var day = day_with_piles([100])
  for block in [plain(40, 40), pointed(44, 44), plain(64, 66)] { day.hand_in(block) }
  expect best_new_pile(day) is none
  day.hand_in(plain(44, 44))
  expect best_new_pile(day) == Idea { block_size: square(40), count: 2 }
  for block in [plain(70, 64), plain(72, 72)] { day.hand_in(block) }
  expect best_new_pile(day) == Idea { block_size: square(64), count: 3 }
}

test "an oblong is only suggested if it suits more spares than any square" {
  var day = day_with_piles([100])
  for block in [plain(40, 46), plain(46, 41)] { day.hand_in(block) }
  expect best_new_pile(day) == Idea { block_size: square(40), count: 2 }
  day.hand_in(plain(52, 39))
  expect best_new_pile(day) == Idea { block_size: Dimensions { width: 38, height: 46 }, count: 3 }
}

test "a suggested pile doesn't count on cutting blocks that are waiting for a full pile" {
  var day = day_with_piles([100])
  for side in [100, 100, 100, 100, 94] { day.hand_in(plain(side, side)) }
  expect best_new_pile(day) == Idea { block_size: square(100), count: 2 }
}

test "spares whose sides differ by just under an inch are offered a narrower oblong" {
  var day = day_with_piles([100])
  for _ in 0..2 { day.hand_in(pointed(71, 64)) }
  expect best_new_pile(day) == Idea { block_size: Dimensions { width: 63, height: 71 }, count: 2 }
}

test "a lopsided size is suggested if it's on the table, and wins a tie" {
  lopsided = Dimensions { width: 68, height: 64 }
  var day = Day()
  day.add_pile(Pile { ..pile_of_two(64), block_size: lopsided })
  for _ in 0..4 { day.hand_in(plain(66, 70)) }
  expect best_new_pile(day) == Idea { block_size: lopsided, count: 2 }
}
