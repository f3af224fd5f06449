import ./samples { day_with_piles, plain, pointed }

// The pile that each block is in, with 0 for the spare basket.
fn pile_ids(day: Day) -> List<Int> { day.entries.map(entry => entry.placement?.pile_id else 0) }

test "a block joins the nearest pile that it's large enough for" {
  var day = day_with_piles([96, 100])
  for block in [plain(103, 102), plain(99, 100), pointed(99, 100), plain(95, 96)] {
    day.hand_in(block)
  }

  expect pile_ids(day) == [2, 1, 0, 0]
  expect day.entries[1].placement?.finish == some(:trim(3, 4))
}

test "twin piles fill one after the other, and a full pile takes no more" {
  var day = day_with_piles([100, 100])
  for _ in 0..5 { day.hand_in(plain(100, 100)) }
  expect pile_ids(day) == [1, 1, 2, 2, 0]
  expect day.still_needed(1) == 0
}

test "undo frees the last block's place, and no other" {
  var day = day_with_piles([96, 100])
  expect day.undo() is none
  for side in [100, 96, 100] { day.hand_in(plain(side, side)) }
  expect day.undo()?.block == plain(100, 100)
  expect pile_ids(day) == [2, 1] and day.still_needed(2) == 1
}

test "a saved day reads back, unless it has been changed to break a rule" {
  var day = day_with_piles([100])
  day.hand_in(plain(103, 102))
  saved = json.encode(day)
  expect json.try_decode<Day>(saved) == day
  expect json.try_decode<Day>(saved.replace("103", "99")) is none
  expect json.try_decode<Day>(saved.replace("false", "true")) is none
}
