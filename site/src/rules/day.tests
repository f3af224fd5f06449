import random
import ./samples { day_with_piles, pile_of_two, plain, pointed }

// The pile that each block is in, with 0 for the spare basket.
fn pile_ids(day: Day) -> List<Int> { day.entries.map(entry => entry.placement?.pile_id else 0) }

test "a block joins the nearest pile that it's large enough for" {
  var day = day_with_piles([96, 100])
  for block in [plain(103, 102), plain(99, 100), pointed(99, 100), plain(95, 96)] {
    day.hand_in(block)
  }

  expect pile_ids(day) == [2, 1, 0, 0]
  expect day.entries[1].placement?.finish == some(:trim(3, 4))
}

test "twin piles fill one after the other, and a full pile takes no more" {
  var day = day_with_piles([100, 100])
  for _ in 0..5 { day.hand_in(plain(100, 100)) }
  expect pile_ids(day) == [1, 1, 2, 2, 0]
  expect day.still_needed(1) == 0
}

test "of two piles that are equally near, the earlier wins, even after others are removed" {
  var day = day_with_piles([52, 100, 100, 100])
  day.remove_empty_pile(1)
  day.change_pile(2, Pile { ..pile_of_two(100), block_size: plain(100, 102).size })
  for _ in 0..5 { day.hand_in(plain(104, 104)) }
  expect pile_ids(day) == [2, 2, 3, 3, 4]
}

test "undo frees the last block's place, and no other" {
  var day = day_with_piles([96, 100])
  expect day.undo() is none
  for side in [100, 96, 100] { day.hand_in(plain(side, side)) }
  expect day.undo()?.block == plain(100, 100)
  expect pile_ids(day) == [2, 1] and day.still_needed(2) == 1
}

test "a saved day reads back, unless it has been changed to break a rule" {
  var day = day_with_piles([100])
  day.hand_in(plain(103, 102))
  saved = json.encode(day)
  expect json.try_decode<Day>(saved) == day
  expect json.try_decode<Day>(saved.replace("103", "99")) is none
  expect json.try_decode<Day>(saved.replace("false", "true")) is none
  expect json.try_decode<Day>(saved.replace(`"number":1`, `"number":2`)) is none
}

// The first release saved this, with the widest limits that it offered and a block at each.
const first_release: [u8] = embed "first_release.json"

test "a day from the first release still loads, but not with a block that couldn't be sewn in" {
  saved = first_release.utf8_lossy()
  var day = day_with_piles([100])
  day.set_limits(Limits { tolerance: 4, most_trim: 24 })
  for block in [pointed(104, 104), plain(124, 100), plain(52, 52)] { day.hand_in(block) }
  expect json.try_decode<Day>(saved) == day

  for (sound, broken) in [
    (`"width":104`, `"width":105`),
    (`"height":104`, `"height":105`),
    (`{"trim":[24,0]}`, `"as_is"`),
    ("[24,0]", "[0,24]"),
    (`"tolerance":4`, `"tolerance":5`),
    (`"across":2`, `"across":1`),
    (`"pile_id":1`, `"pile_id":7`),
    (`"next_pile_id":2`, `"next_pile_id":1`),
  ] {
    expect json.try_decode<Day>(saved.replace(sound, broken)) is none
  }
}

test "a pile with blocks can't be resized, shrunk below them or removed" {
  var day = day_with_piles([100, 96, 52])
  for _ in 0..2 { day.hand_in(plain(100, 100)) }
  expect day.change_pile(1, pile_of_two(99)) fails :has_blocks
  expect day.change_pile(1, Pile { ..pile_of_two(100), across: 1 }) fails :too_few_places(2)
  day.change_pile(1, Pile { ..pile_of_two(100), name: "Renamed" })
  day.change_pile(2, pile_of_two(99))
  for id in [1, 2] { day.remove_empty_pile(id) }
  expect day.piles.keys() == [1, 3]
  expect day.change_pile(2, pile_of_two(99)) fails :gone
}

test "a spare is only moved when it's asked for, and only while there's room" {
  var day = day_with_piles([100])
  for _ in 0..3 { day.hand_in(pointed(102, 102)) }
  day.set_limits(Limits { tolerance: 2 })
  expect pile_ids(day) == [0, 0, 0]
  for number in [3, 3, 1, 2, 8] { day.move_spare(number) }
  expect pile_ids(day) == [1, 0, 1]
}

type NearTwelve = Int where 94 <= it <= 110
type Step = hand_in(width: NearTwelve, height: NearTwelve, has_points: Bool) | undo

// The pile that a volunteer would pick by hand, given where the earlier blocks went.
fn sort_by_hand(earlier: [Int], width: Int, height: Int, has_points: Bool) -> Int {
  is_good_as_it_is = [96, 100].any(side => side <= width <= side + 1 and side <= height <= side + 1)
  slack = if has_points or is_good_as_it_is { 1 } else { 8 }
  for (id, side) in [(2, 100), (3, 100), (1, 96)] {
    has_room = earlier.count(other => other == id) < 2
    if has_room and min(width, height) >= side and max(width, height) <= side + slack { return id }
  }

  0
}

test "any run of blocks and undos is sorted as it would be by hand" (steps: List<Step>) {
  var day = day_with_piles([96, 100, 100]), expected = List<Int>()
  for step in steps {
    if step is :hand_in(width, height, has_points) {
      day.hand_in(Block { ..plain(width, height), has_points })
      expected.push(sort_by_hand(expected, width, height, has_points))
    } else {
      _ = day.undo()
      expected.pop()
    }

    expect pile_ids(day) == expected
  }
}

test "with any piles full, each size is handed in or moved as it would be by hand" {
  var day = day_with_piles([96, 100, 100])
  for _ in 0..each(0, 2) { day.hand_in(plain(96, 96)) }
  for _ in 0..each(0, 2, 4) { day.hand_in(plain(100, 100)) }
  earlier = pile_ids(day)
  for width in 94..=110 {
    for height in 94..=110 {
      expected = earlier + [sort_by_hand(earlier, width, height, false)]
      day.hand_in(plain(width, height))
      expect pile_ids(day) == expected
      day.move_spare(earlier.size + 1)
      expect pile_ids(day) == expected
      _ = day.undo()
    }
  }
}

fn numbers(entries: [Entry]) -> List<Int> { entries.map(entry => entry.number) }

test "only a full pile is bagged, and bags are numbered across all the piles" {
  var day = day_with_piles([96, 100])
  for side in [100, 96, 100] { day.hand_in(plain(side, side)) }
  before = copy day
  for id in [1, 7] { day.bag(id) }
  expect day == before

  day.hand_in(plain(96, 96))
  for id in [2, 1, 2] { day.bag(id) }
  expect day.bags.keys() == [1, 2] and day.piles.keys() == [1, 2]
  expect numbers(day.entries_in_bag(1)) == [1, 3] and numbers(day.entries_in_bag(2)) == [2, 4]
  expect day.still_needed(1) == 2 and day.still_needed(2) == 2
}

fn day_with_a_bag() -> Day {
  var day = day_with_piles([100, 96])
  for _ in 0..2 { day.hand_in(plain(100, 100)) }
  day.bag(1)
  day
}

test "a bag outlasts its pile and Undo, and plays no part in sorting" {
  var day = day_with_a_bag()
  if each(true, false) { day.remove_empty_pile(1) } else { day.change_pile(1, pile_of_two(52)) }
  expect day.undo() is none
  day.hand_in(plain(100, 100))
  expect day.entries[2].placement == Placement { pile_id: 2, finish: :trim(4, 4) }
  expect day.pile_of(day.entries[1]) == pile_of_two(100)
  expect json.try_decode<Day>(json.encode(day)) == day
}

test "a saved bag isn't loaded unless it holds one quilt's blocks, of the right size" {
  saved = json.encode(day_with_a_bag())
  (table, some(bags)) = saved.cut_text(`"bags"`) else panic("the bags are saved")
  for (sound, broken) in [
    (`"across":2`, `"across":3`),
    (`"width":100`, `"width":101`),
    ("[[1,", "[[0,"),
    (`"last_bag":1`, `"last_bag":0`),
  ] {
    expect json.try_decode<Day>(table + `"bags"` + bags.replace(sound, broken)) is none
  }
}

test "clearing the blocks clears the bags, and both numberings start again" {
  var day = day_with_a_bag()
  day.clear_blocks()
  expect day == day_with_piles([100, 96])
}

test "spares that need no trimming are fetched first, and are listed lowest first" {
  var day = day_with_piles([52])
  for side in [52, 52, 56, 55] { day.hand_in(plain(side, side)) }
  for block in [pointed(54, 52), plain(53, 52)] { day.hand_in(block) }
  for (bag, fetched) in [(1, [3, 6].list()), (2, [4].list())] {
    day.bag(1)
    expect day.bagging == Bagging { bag, pile_id: 1, fetched }
    expect numbers(day.entries_in(1)) == fetched
  }

  expect day.entry(3).placement?.finish == some(:trim(4, 4)) and day.entry(5).placement is none
}

test "a spare isn't fetched if it's waiting uncut for another pile, or would be moved to one" {
  var day = day_with_piles([96, 100])
  for side in [96, 96, 100, 100, 100, 103] { day.hand_in(plain(side, side)) }
  day.add_pile(pile_of_two(102))
  day.bag(1)
  expect day.bagging?.fetched.size == 0 and pile_ids(day)[4..] == [0, 0]
}

test "the next day forgets only the bags, and both numberings carry on" {
  var day = day_with_piles([100, 96])
  for side in [100, 96, 40, 100] { day.hand_in(plain(side, side)) }
  day.bag(1)
  day.start_next_day()
  expect numbers(day.entries) == [2, 3] and day.bags.size == 0 and day.undo() is none
  expect json.try_decode<Day>(json.encode(day)) == day

  day.hand_in(plain(96, 96))
  day.bag(2)
  expect numbers(day.entries_in_bag(2)) == [2, 5]
  day.start_next_day()
  day.clear_blocks()
  expect day == day_with_piles([100, 96])
}

// Hands back the block with this number, as it is now.
fn give_back(edit day: Day, number: Int) -> Bool { day.hand_back(copy day.entry(number)) }

test "handing back frees one place, and moves no other block into it" {
  var day = day_with_piles([100])
  for side in [100, 103, 100] { day.hand_in(plain(side, side)) }
  before = copy day.entries
  expect give_back(edit day, 1)
  expect day.entries == before[1..] and day.still_needed(1) == 1
  expect not day.hand_back(before[0]) and day.entries == before[1..]
}

test "a block isn't handed back from a bag, or if it isn't the one that was shown" {
  var day = day_with_a_bag()
  day.hand_in(plain(96, 96))
  before = copy day
  expect not give_back(edit day, 1)
  expect not day.hand_back(Entry { ..before.entry(1), bag: none })
  expect not day.hand_back(Entry { ..before.entry(3), block: plain(97, 96) })
  expect day == before
}

test "a handed-back number is skipped, even after Undo and on the next day, until a clear" {
  var day = day_with_piles([100])
  for _ in 0..4 { day.hand_in(plain(100, 100)) }
  for number in [3, 2] { expect give_back(edit day, number) }
  expect day.undo()?.number == 4 and day.undo()?.number == 1 and day.undo() is none
  if each(true, false) { day.start_next_day() }
  for _ in 0..2 { day.hand_in(plain(100, 100)) }
  expect numbers(day.entries) == [1, 4]
  day.clear_blocks()
  expect day == day_with_piles([100])
}

test "Undo doesn't reach an earlier day's block once all of today's are handed back" {
  var day = day_with_piles([100])
  day.hand_in(plain(100, 100))
  day.start_next_day()
  day.hand_in(plain(100, 100))
  expect give_back(edit day, 2) and day.undo() is none and numbers(day.entries) == [1]
  day.hand_in(plain(100, 100))
  expect day.undo()?.number == 3 and day.undo() is none and numbers(day.entries) == [1]
}

test "a saved day isn't loaded if a number is missing, or belongs to a handed-back block too" {
  var day = day_with_piles([100])
  for _ in 0..3 { day.hand_in(plain(100, 100)) }
  expect give_back(edit day, 2)
  saved = json.encode(day)
  expect json.try_decode<Day>(saved) == day
  for broken in ["[]", "[2,3]", "[2,4]"] {
    expect json.try_decode<Day>(saved.replace("[2]", broken)) is none
  }
}

// The release before handing back saved this, with a carried spare, a bag and a block to fetch.
const before_handing_back: [u8] = embed "before_handing_back.json"

test "a day that was saved before blocks could be handed back loads, and they can be" {
  var day = json.decode_saved<Day>(before_handing_back.utf8_lossy())
  expect numbers(day.entries) == [1, 4, 5, 6] and day.to_repeat()?.number == 6
  for number in [1, 6] { expect give_back(edit day, number) }
  expect day.bagging == Bagging { bag: 2, pile_id: 1, fetched: [] } and day.to_repeat() is none
  day.hand_in(plain(100, 100))
  expect numbers(day.entries) == [4, 5, 7]
}

// A line of the list that a volunteer would keep by hand. A pile or a bag of 0 is none.
data Row { number: Int, block: Block, pile: Int, bag: Int = 0, is_carried: Bool = false }

// `used` has every number that was pinned to a block, unless that block was undone.
type Paper {
  rows: List<Row> = [],
  used: List<Int> = [],
  last_bag: Int = 0,
  is_last_gone: Bool = false,
}

fn Paper.take_number(edit self) -> Int {
  var number = 1
  while @used.has(number) { number += 1 }
  @used.push(number)
  number
}

fn Paper.unbagged(self) -> List<Int> { @rows.filter(row => row.bag == 0).map(row => row.pile) }

fn Paper.pile_for(self, block: Block) -> Int {
  sort_by_hand(@unbagged(), block.size.width, block.size.height, block.has_points)
}

// Returns the numbers of the spares to fetch, or none if the pile isn't full.
fn Paper.bag(edit self, pile: Int) -> List<Int>? {
  if @unbagged().count(other => other == pile) < 2 { return none }
  @last_bag += 1
  for edit row in @rows {
    if row.pile == pile and row.bag == 0 { row.bag = @last_bag }
  }

  whole = if pile == 1 { 97 } else { 101 }
  fetched = @rows
    .filter(row => row.pile == 0 and @pile_for(row.block) == pile)
    .sorted_by(row => (max(row.block.size.width, row.block.size.height) > whole, row.number))
    .map(row => row.number)
  chosen = fetched[..min(2, fetched.size)]
  for edit row in @rows {
    if chosen.has(row.number) { row.pile = pile }
  }

  chosen.sorted()
}

test "long runs of blocks, undos, moves, bags, hand-backs and days agree with a paper list" {
  var rng = random.new(each(1..=20))
  var day = day_with_piles([96, 100, 100]), paper = Paper {}
  for _ in 0..230 {
    match rng.below(115) {
      0..=54 => {
        side = [95, 96, 98, 100, 103][rng.below(5)]
        block = Block { ..plain(side, side + rng.below(3)), has_points: rng.below(4) == 0 }
        day.hand_in(block)
        number = paper.take_number()
        paper.rows.push(Row { number, block, pile: paper.pile_for(block) })
        paper.is_last_gone = false
      }
      55..=69 => {
        _ = day.undo()
        last = paper.rows.last() else continue
        if last.bag == 0 and not last.is_carried and not paper.is_last_gone {
          paper.used.retain(number => number != last.number)
          paper.rows.pop()
        }
      }
      70..=84 => {
        pile = 1 + rng.below(3)
        day.bag(pile)
        if paper.bag(pile) is some(fetched) {
          expect day.bagging == Bagging { bag: paper.last_bag, pile_id: pile, fetched }
        }
      }
      85..=94 => {
        at = rng.below(paper.rows.size + 1)
        day.move_spare(paper.rows.get(at)?.number else day.next_number)
        if paper.rows.get(at)?.pile == 0 {
          paper.rows[at].pile = paper.pile_for(paper.rows[at].block)
        }
      }
      95..=98 => {
        day.start_next_day()
        paper.rows =
          paper.rows.filter(row => row.bag == 0).map(row => Row { ..row, is_carried: true })
      }
      99..=113 => {
        // Half of these are among the last few blocks, where Undo will come to the gap.
        reach = if rng.below(2) == 0 { 3 } else { paper.rows.size + 1 }
        at = paper.rows.size - 1 - rng.below(reach)
        row = copy (paper.rows.get(at) else continue)
        expect give_back(edit day, row.number) == (row.bag == 0)
        if row.bag == 0 {
          _ = paper.rows.remove(at)
          if at == paper.rows.size { paper.is_last_gone = true }
        }

        expect day.bagging?.fetched.has(row.number) != true or row.bag != 0
      }
      else => {
        day.clear_blocks()
        paper = Paper {}
      }
    }

    expect json.try_decode<Day>(json.encode(day)) == day
    expect pile_ids(day) == paper.rows.map(row => row.pile)
    expect day.entries.map(entry => (entry.number, entry.block, entry.bag else 0))
      == paper.rows.map(row => (row.number, row.block, row.bag))
  }
}
