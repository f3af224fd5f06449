import ./samples { pile_of_two, square }

test "a pile that's opened and saved comes back as it was" (sample: Pile) {
  named = Pile { ..sample, name: "Hospice" }
  expect PileDraft.of(named).to_pile([pile_of_two(100)]) == named
}

test "extra spaces don't let a pile pass for another, or for the spare basket" {
  other = pile_of_two(100)
  twin = PileDraft {
    ..PileDraft.of(other),
    name: each(" Spare  Basket", "Pile  100", "Pile\u{a0}100"),
  }

  expect twin.to_pile([other]) fails Mistake { .. }
}

test "the name that's offered for a new pile is free, even once every color is in use" {
  var day = Day()
  for _ in 0..17 {
    day.add_pile(PileDraft.fresh(day, square(100)).to_pile(day.piles.values()))
  }

  expect [1, 8, 9, 17].map(id => day.pile(id).name) == ["Indigo", "Walnut", "Indigo 2", "Indigo 3"]
}
