import ./samples { plain, pointed }

test "an empty draft repeats the last block, points and all" {
  expect Draft {}.to_block(pointed(100, 101)) == pointed(100, 101)
  expect Draft {}.to_block(none) fails Incomplete { field: :maker }
}

test "new measurements keep the maker, but not the points" {
  expect Draft { width: "12 3", height: "12" }.to_block(pointed(100, 100)) == plain(99, 96)
}

test "a measurement is never borrowed for a block that's partly typed" {
  last = plain(100, 100)
  expect Draft { maker: "Bea" }.to_block(last) fails Incomplete { field: :width }
  expect Draft { width: "12" }.to_block(last) fails Incomplete { field: :height }
  expect Draft { height: "12" }.to_block(last) fails Incomplete { field: :width }
}

test "one tap marks points whatever came before, and a second unmarks them" {
  last = each(plain(100, 100), pointed(100, 100))
  var draft = Draft {}
  draft.tap_points()
  expect draft.to_block(last) == pointed(100, 100)
  draft.tap_points()
  expect draft.to_block(last) == plain(100, 100)
}

test "a typed name replaces the last maker, and one that's only spaces doesn't" {
  sized = Draft { width: "12", height: "12" }
  expect Draft { ..sized, maker: "\u{a0}Bea " }.to_block(each(none, some(plain(9, 9)))).maker
    == "Bea"
  expect Draft { ..sized, maker: "\u{a0} " }.to_block(plain(9, 9)).maker == "Ann"
  expect Draft { ..sized, maker: "\u{a0} " }.to_block(none) fails Incomplete { field: :maker }
}

test "after an undo, new measurements keep the points too, unless a name is typed" {
  sized = Draft { width: "13", height: "13" }
  star = pointed(100, 100)
  expect sized.to_block(star, follows_undo: true) == pointed(104, 104)
  expect sized.to_block(plain(100, 100), follows_undo: true) == plain(104, 104)
  expect Draft { ..sized, maker: "Ann" }.to_block(star, follows_undo: true) == plain(104, 104)
}

type Gesture = tap | click(ticks: Bool) | other_key(keeps_unmarking: Bool)

test "taps in a row mark and unmark by turns, whatever came before" (gestures: List<Gesture>) {
  var draft = Draft {}, taps_in_a_row = 0
  for gesture in gestures {
    match gesture {
      :tap => draft.tap_points()
      :click(ticks) => draft.set_points(ticks)
      :other_key(keeps_unmarking) => draft.end_taps(keeps_unmarking)
    }

    taps_in_a_row = if gesture == :tap { taps_in_a_row + 1 } else { 0 }
    if gesture == :tap { expect draft.points == (taps_in_a_row % 2 == 1) }
  }
}
