import ./fit { Limits }
import ./samples { day_with_piles, pile_of_two, plain, pointed }

fn answer(edit day: Day, handed_in: Block) -> Text {
  day.hand_in(handed_in)
  entry = day.entries[day.entries.size - 1]
  "{destination(day, entry)}: {advice(day, entry)}"
}

test "a trim names only the sides that need it" {
  var day = day_with_piles([52, 100])
  expect answer(edit day, plain(103, 102)) == "Pile 100: Trim ⅜” off width, ¼” off height"
  expect answer(edit day, plain(100, 108)) == "Pile 100: Trim 1” off height"
  expect answer(edit day, plain(56, 52)) == "Pile 52: Trim ½” off width"
  expect answer(edit day, pointed(53, 52)) == "Pile 52: No trimming"
}

test "a misfit is compared with the pile that's nearest its size" {
  var day = day_with_piles([52, 100])
  expect answer(edit day, plain(98, 100)) == "Spare basket: ¼” too small for Pile 100"
  expect answer(edit day, plain(62, 60))
    == "Spare basket: 1¼” too big for Pile 52, which is too much to trim"
}

test "points are the reason if the block would have been trimmed without them" {
  var day = day_with_piles([100, 96])
  expect answer(edit day, pointed(99, 99))
    == "Spare basket: ⅜” too big for Pile 96, and trimming would cut its points"
}

test "a reason follows the piles as they change" {
  var day = day_with_piles([])
  expect answer(edit day, plain(100, 100)) == "Spare basket: There are no piles yet"
  day.add_pile(pile_of_two(100))
  expect advice(day, day.entries[0]) == "Now fits Pile 100"
  for _ in 0..2 { day.hand_in(plain(100, 100)) }
  expect advice(day, day.entries[0]) == "Pile 100 is full"
}

test "a reason names the earlier of two piles that were missed by as much" {
  var day = day_with_piles(each([52, 76], [76, 52]))
  expect answer(edit day, plain(64, 64))
    == if day.pile(1).name == "Pile 52" {
      "Spare basket: 1½” too big for Pile 52, which is too much to trim"
    } else {
      "Spare basket: 1½” too small for Pile 76"
    }
}

test "a full pile is blamed before points are, and of two full piles the nearer" {
  var day = day_with_piles([96, 100])
  for side in [96, 96, 100, 100] { day.hand_in(plain(side, side)) }
  expect answer(edit day, each(pointed(100, 100), plain(100, 100), plain(103, 103)))
    == "Spare basket: Pile 100 is full"
}

test "a block that's short one way and could be trimmed the other is told only how short it is" {
  var day = day_with_piles([100])
  expect answer(edit day, each(plain(99, 106), plain(106, 99)))
    == "Spare basket: ⅛” too small for Pile 100"
}

test "the other side is given once it's past both limits, whichever is the larger" {
  var day = day_with_piles([100])
  day.set_limits(each(Limits { tolerance: 4, most_trim: 2 }, Limits { tolerance: 2, most_trim: 4 }))
  expect answer(edit day, plain(99, 104)) == "Spare basket: ⅛” too small for Pile 100"
  expect answer(edit day, each(plain(99, 105), pointed(105, 99)))
    == "Spare basket: ⅛” too small for Pile 100 one way, and ⅝” too big the other"
}

test "a bagged block is said to be in its bag, under the name that its pile had" {
  var day = day_with_piles([100])
  for side in [100, 102] { day.hand_in(plain(side, side)) }
  day.bag(1)
  day.change_pile(1, pile_of_two(52))
  expect destination(day, day.entries[1]) == "Bag 1 (Pile 100)"
  expect progress(day, day.entries[1]) == "Cut it to 12½ × 12½”. This quilt has been bagged."
}
