// Lemmas for `hand_in`, which show that the block numbers can't run out.
part of day

spec fn count_below(numbers: [Int], limit: Int) -> Int { numbers.count(number => number < limit) }

proof fn count_grows(numbers: [Int], limit: Int) {
  claim count_below(numbers, limit + 1) >= count_below(numbers, limit) + Int(numbers.has(limit))

  if numbers.size > 0 { count_grows(numbers[1..], limit) }
}

// Each of today's numbers is on a block that's here or handed back, so they can't run out.
proof fn numbers_are_few(day: Day, limit: Int) {
  require day.first_number <= limit <= day.next_number

  spec here = day.entries.map(entry => entry.number)
  claim limit - day.first_number
    <= count_below(here, limit) + count_below(day.handed_back.keys(), limit)

  decreases limit - day.first_number

  if limit == day.first_number { return }
  at = day.entries.find_where(entry => entry.number >= limit - 1) else day.entries.size
  prove day.handed_back.has(limit - 1) or (at < here.size and here[at] == limit - 1)
  numbers_are_few(day, limit - 1)
  count_grows(here, limit - 1)
  count_grows(day.handed_back.keys(), limit - 1)
}
