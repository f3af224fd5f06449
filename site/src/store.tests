import json
import random
import test_tabs { BrowserTab, css, open_tab }
import ./rules/inches { Length }
import ./rules/samples { pile_of_two, plain }
import ./volunteer {
  answer, clicks, counts_needed, hand_back_from_sort, hold, keys, presses, saved_text, stack,
}

with test_tabs

test "each undo removes one block, even if the keys are held" {
  tab = open_tab("/")
  expect tab.is_disabled("Undo")
  keys(tab, "Ann\n13\n13\n\nBea\n12\n12\n")
  tab.key_down("ctrl")
  hold(tab, "z")
  tab.key_up("ctrl")
  expect answer(tab)[..3] == ["No. 3 Bea, 12 × 12”", "Undone", "Take it back out of Marigold"]
  expect counts_needed(tab) == ["18", "20", "20", "16", "30"]
  expect tab.texts(css(".latest h3")) == ["Marigold"]
  tab.click("Undo")
  expect tab.is_focused("Maker")
  tab.reload()
  expect answer(tab)[0] == "No. 1 Ann, 13 × 13”" and counts_needed(tab)[0] == "19"
}

test "an undone block can be put back, given points or remeasured, and keeps its maker" {
  tab = open_tab("/")
  keys(tab, "Ann\n13\n13\nBea\n12\n12\n")
  for (typed, size) in [
    ("\n", "12 × 12”"),
    ("+\n", "12 × 12”, with points"),
    ("7\n7\n", "7 × 7”, with points"),
  ] {
    tab.press("ctrl+z")
    keys(tab, typed)
    expect answer(tab)[0] == "No. 2 Bea, {size}"
  }
}

test "Ctrl+Z in the middle of typing removes no block" {
  tab = open_tab("/")
  keys(tab, "Ann\n13\n13\nBe")
  tab.press("ctrl+z")
  expect counts_needed(tab)[0] == "19"
}

test "two tabs share one day" {
  (first, second) = (open_tab("/"), open_tab("/"))
  keys(first, "Ann\n13\n13\n\n")
  first.click("Undo")
  keys(first, "Cy\n7\n")
  keys(second, "Bea\n12\n12\n")
  expect answer(first)[0] == "No. 2 Bea, 12 × 12”"
  keys(first, "7\n")
  expect counts_needed(second) == ["19", "19", "20", "16", "29"]
}

test "a tab that has fallen behind doesn't undo a block that it hasn't shown" {
  tab = open_tab("/")
  keys(tab, "Ann\n13\n13\n\n")
  two_blocks = saved_text(tab) else panic("the day is saved")
  tab.click("Undo")
  tab.store(:unsent, "day", two_blocks, is_heard: false)
  tab.click("Undo")
  expect counts_needed(tab)[0] == "18"
}

test "points that are tapped too late can still be given to the last block" {
  tab = open_tab("/")
  keys(tab, "Ann\n13\n13\n+")
  expect tab.has_text(css(".hint"), "For the one above, Undo and then press Enter.")
  tab.press("ctrl+z")
  keys(tab, "\n")
  expect answer(tab)[..2] == ["No. 1 Ann, 13 × 13”, with points", "Spare basket"]
}

test "a saved day that would trim points isn't loaded, and the page says so" {
  tab = open_tab("/")
  keys(tab, "Ann\n13\n13\n")
  sound = saved_text(tab) else panic("the day is saved")
  tab.store(:unsent, "day", sound.replace("false", "true"))
  tab.reload()
  expect tab.has_text(css("main .alert"), "couldn’t be read") and counts_needed(tab)[0] == "20"
}

test "sorting goes on, with a warning, if the browser can't save" {
  tab = open_tab("/")
  tab.set_storage_full(true)
  keys(tab, "Ann\n13\n13\n\n\n")
  tab.press("ctrl+z")
  expect counts_needed(tab)[0] == "18" and tab.has_text(css("body"), "save")
}

fn saved_day(tab: BrowserTab) -> Day {
  text = saved_text(tab) else panic("the day is saved")
  json.try_decode<Day>(text) else panic("the day can be read")
}

// Changes the saved day as another tab would, just before this one hears of it.
fn change_elsewhere(tab: BrowserTab, change: fn(edit Day)) {
  var elsewhere = saved_day(tab)
  change(edit elsewhere)
  tab.store(:unsent, "day", json.encode(elsewhere), is_heard: false)
}

test "two tabs can't both fill a quilt's last place, and neither block is lost" {
  tab = open_tab("/")
  stack(tab, "9 4", 15)
  change_elsewhere(tab, (edit other) => other.hand_in(plain(76, 76)))
  keys(tab, "\n")
  expect answer(tab) == ["No. 17 Ann, 9½ × 9½”", "Spare basket", "Fern is full"]
}

test "a tab that has fallen behind doesn't move a spare that it hasn't shown" {
  tab = open_tab("/")
  keys(tab, "Ann\n14\n14\n")
  clicks(tab, "Set up,2”,Spares (1)")
  change_elsewhere(tab, (edit other) => {
    other.clear_blocks()
    other.hand_in(plain(30, 30))
    other.add_pile(pile_of_two(30))
  })

  tab.click("Move No. 1")
  expect saved_day(tab).entries == [Entry { number: 1, block: plain(30, 30), placement: none }]
}

test "a tab that has fallen behind moves no spare once an earlier one has gone" {
  tab = open_tab("/")
  stack(tab, "14", 3)
  clicks(tab, "Set up,2”,Spares (3)")
  change_elsewhere(tab, (edit other) => { _ = other.hand_back(copy other.entry(1)) })
  tab.click("Move No. 2")
  expect tab.texts(css(".spare"))
    == ["No. 2 Ann, 14 × 14” Now fits Indigo", "No. 3 Ann, 14 × 14” Now fits Indigo"]
}

test "a pile isn't removed if another tab has just put a block in it" {
  tab = open_tab("/")
  keys(tab, "Ann\n12\n12\n")
  clicks(tab, "Set up,Remove Indigo")
  change_elsewhere(tab, (edit other) => other.hand_in(plain(100, 100)))
  clicks(tab, "Remove it,Sort")
  expect counts_needed(tab) == ["19", "19", "20", "16", "30"]
}

test "an undone block is forgotten if another tab has just sorted one and handed it back" {
  tab = open_tab("/")
  keys(tab, "Ann\n13\n13\n")
  tab.click("Undo")
  var elsewhere = saved_day(tab)
  elsewhere.hand_in(plain(96, 96))
  expect elsewhere.hand_back(copy elsewhere.entry(1))
  tab.store(:unsent, "day", json.encode(elsewhere))
  keys(tab, "\n")
  expect answer(tab)[..2] == ["No. 1", "Handed back"]
}

test "an undone block is kept if another tab has just removed its pile" {
  tab = open_tab("/")
  keys(tab, "Ann\n13\n13\n")
  tab.click("Undo")
  change_elsewhere(tab, (edit other) => other.remove_empty_pile(1))
  clicks(tab, "Set up,2”,Sort")
  expect answer(tab)[1..3] == ["Undone", "Take it back out of Indigo"]
}

table Maker | typed: Str {
  ann       | "Ann"
  bea       | "Bea"
}

type Step =
  | measure(maker: Maker?, width: Length, height: Length, taps_points: Bool)
  | repeat(taps_points: Bool)
  | take_back
  | hand_back(from_end: Int)
  | reload

// The sizes are near two of the starting piles, so blocks are trimmed, left whole and refused.
fn random_step(edit rng: random.Rng) -> Step {
  maker: Maker? = Maker.all.get(rng.below(3))
  (width, height) = (94 + rng.below(16), 94 + rng.below(16))
  taps_points = rng.below(3) == 0
  match rng.below(12) {
    0..=2 => :measure(maker, width, height, taps_points)
    3..=5 => :repeat(taps_points)
    6..=8 => :take_back
    9 | 10 => :hand_back(rng.below(3))
    else => :reload
  }
}

// The list that a volunteer would keep by hand. `crossed_out` is a block that has just been undone,
// and `is_refused` means that Undo has been pressed since the last block went back to its maker.
type Paper {
  blocks: List<Block>,
  crossed_out: Block? = none,
  is_last_gone: Bool = false,
  is_refused: Bool = false,
}

fn Paper.to_repeat(self) -> Block? {
  if @crossed_out is none and not @is_last_gone { @blocks.last() } else { @crossed_out }
}

fn Paper.write(edit self, block: Block) { self = Paper { blocks: @blocks + [block] } }

fn Paper.undo(edit self) {
  if @is_last_gone { @is_refused = true } else { @crossed_out = @blocks.pop() }
}

fn Paper.hand_back(edit self, at: Int) {
  _ = @blocks.remove(at)
  if at == @blocks.size { @is_last_gone = true }
}

fn Paper.reload(edit self) { (@crossed_out, @is_refused) = (none, false) }

test "a long run of typing, repeats, undos, hand-backs and reloads agrees with a paper list" {
  set_time_limit(120s)
  var rng = random.new(each(1, 2, 3))
  tab = open_tab("/")
  keys(tab, "Ann\n12\n12\n")
  var paper = Paper { blocks: [plain(96, 96)] }
  for _ in 0..72 {
    var before = saved_day(tab).entries
    last = paper.to_repeat()
    match random_step(edit rng) {
      :measure(maker, width, height, taps_points) => {
        name: Text = if maker is some(person) { person.typed } else { last?.maker else continue }
        if maker is not none { keys(tab, "{name}\n") }
        keys(tab, "{width / 8} {width % 8}\n{height / 8} {height % 8}")
        keys(tab, if taps_points { "+\n" } else { "\n" })
        has_points = taps_points or (maker is none and paper.crossed_out?.has_points == true)
        paper.write(Block { ..plain(width, height), maker: name, has_points })
      }
      :repeat(taps_points) => {
        keys(tab, if taps_points { "+\n" } else { "\n" })
        if last is some(again) {
          paper.write(Block { ..again, has_points: again.has_points or taps_points })
        } else {
          tab.press("escape")
        }
      }
      :take_back => if paper.is_last_gone or not paper.blocks.is_empty() {
        tab.click("Undo")
        paper.undo()
      }
      :hand_back(from_end) => if from_end < paper.blocks.size {
        at = paper.blocks.size - 1 - from_end
        hand_back_from_sort(tab, before.remove(at).number)
        paper.hand_back(at)
      }
      :reload => {
        tab.reload()
        paper.reload()
      }
    }

    after = saved_day(tab).entries
    kept = min(before.size, after.size)
    expect after.map(entry => entry.block) == paper.blocks
    expect after[..kept] == before[..kept]
    expect (answer(tab)[1] == "Handed back")
      == (paper.is_last_gone and paper.crossed_out is none and not paper.is_refused)
    expect answer(tab)[0].ends_with("was handed back, and can’t be undone") == paper.is_refused
  }
}

test "Ctrl+Z with no blocks left still lets the first block be put back" {
  tab = open_tab("/")
  keys(tab, "Ann\n13\n13\n")
  presses(tab, "ctrl+z ctrl+z")
  keys(tab, "\n")
  expect answer(tab)[0] == "No. 1 Ann, 13 × 13”"
}

test "an undone block can be put back after its pile has been removed" {
  tab = open_tab("/")
  keys(tab, "Ann\n12\n12\nBea\n13\n13\n")
  clicks(tab, "Undo,Set up,Remove Indigo,Remove it,Sort")
  keys(tab, "\n")
  expect answer(tab)[..3] == ["No. 2 Bea, 13 × 13”", "Marigold", "Trim 1” off width, 1” off height"]
}

test "an undone block waits through any change to the set-up, in this tab or another" {
  set_time_limit(120s)
  (first, second) = (open_tab("/"), open_tab("/"))
  keys(first, "Ann\n14\n14\nBea\n13\n13\n")
  first.click("Undo")
  changing = if each(true, false) { first } else { second }
  buttons = each(
    "⅜”",
    "2”,Spares (1),Move No. 1",
    "Add a pile,Save pile",
    "Change Indigo,Rose,Save pile",
    "Remove Plum,Remove it",
    "Remove Indigo,Remove it",
  )
  clicks(changing, "Set up,{buttons},Sort")
  expect answer(first)[..3] == ["No. 2 Bea, 13 × 13”", "Undone", "Take it back out of Indigo"]
  keys(first, "\n")
  expect answer(first)[0] == "No. 2 Bea, 13 × 13”"
}

test "a double click changes the day just as one click does" {
  set_time_limit(120s)
  buttons = each(
    "Sort it",
    "Undo",
    "Set up,2”,Spares (2),Move No. 1",
    "Set up,Add a pile,Save pile",
    "Set up,Remove Indigo,Remove it",
    "Set up,Start the next day…,Start it",
    "Set up,Clear all blocks…,Clear",
  )
  (before, last) = buttons.cut_last(',')
  (once, twice) = (open_tab("/"), open_tab("/", browser: "other"))
  for tab in [once, twice] {
    keys(tab, "Ann\n14\n14\n\n7\n7")
    if last is not none { clicks(tab, before) }
  }

  once.click(last else buttons)
  twice.double_click(last else buttons)
  expect saved_day(twice) == saved_day(once)
}

test "an undone block isn't promised to Enter while another is being typed" {
  tab = open_tab("/")
  keys(tab, "Ann\n13\n13\n" + each("Bea", "Bea\n7\n7", "7"))
  tab.click("Undo")
  expect answer(tab)[3] == "To sort it again as it was, press Esc and then Enter."
  tab.press("escape")
  expect answer(tab)[3] == "Press Enter to sort it again, or retype its size and points."
  keys(tab, "\n")
  expect answer(tab)[..2] == ["No. 1 Ann, 13 × 13”", "Indigo"]
}

// What the release before bags saved once 12½” had been sorted 21 times, with Indigo its only pile.
fn day_from_before_bags() -> Text {
  size = `{"width":100,"height":100}`
  pile = `{"name":"Indigo","dye":"indigo","block_size":` + size + `,"across":4,"down":5}`
  block = `{"block":{"maker":"Ann","size":` + size + `,"has_points":false}`
  sorted = block + `,"placement":{"pile_id":1,"finish":"as_is"}},`
  rest = `"limits":{"tolerance":1,"most_trim":8},"next_pile_id":6}`
  `{"piles":[[1,` + pile + `]],"entries":[` + sorted.repeat(20) + block + `}],` + rest
}

test "a day that was saved before there were bags opens with the same numbers" {
  tab = open_tab("/")
  tab.store(:unsent, "day", day_from_before_bags())
  tab.reload()
  last: List<Text> = ["No. 21 Ann, 12½ × 12½”", "Spare basket", "Indigo is full"]
  expect answer(tab) == last
  tab.click("Undo")
  expect answer(tab)[..2] == [last[0], "Undone"]
  keys(tab, "\n")
  tab.reload()
  expect answer(tab) == last
  expect saved_day(tab).entries.map(entry => entry.number) == List.filled_by(21, at => at + 1)
  expect saved_day(tab).bags.size == 0
  volunteer.bag(tab)
  expect answer(tab)
    == ["Bag 1", "Indigo goes into it", "Fetch No. 21 from the spare basket, for the next quilt."]
}
