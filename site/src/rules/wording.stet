// The sentences that the page says about blocks.
import ./day { Day, Entry, PileRefusal, UndoRefusal }
import ./fit { Block, Dimensions, Finish }
import ./inches
import ./pile { Pile }
import ./spares

pub fn length(eighths: Int) -> Text { "{inches.show(eighths)}”" }

pub fn dimensions(size: Dimensions) -> Text { "{inches.show(size.width)} × {length(size.height)}" }

// Quilters name a square block by one side.
pub fn block_size(size: Dimensions) -> Text {
  if size.width == size.height { length(size.width) } else { dimensions(size) }
}

pub fn measured(block: Block) -> Text {
  points = if block.has_points { ", with points" } else { "" }
  "{dimensions(block.size)}{points}"
}

// The phrases of one sentence, each of which has to be read as a whole.
pub fn finish(finish: Finish) -> List<Text> {
  match finish {
    :as_is => ["No trimming"]
    :trim(width, 0) => ["Trim {length(width)} off width"]
    :trim(0, height) => ["Trim {length(height)} off height"]
    :trim(width, height) => ["Trim {length(width)} off width,", "{length(height)} off height"]
  }
}

pub fn bag(number: Int, pile: Pile) -> Text { "Bag {number} ({pile.name})" }

pub fn to_fetch(numbers: [Int]) -> Text {
  match numbers {
    [] => "There are no spares to fetch."
    [only] => "Fetch No. {only} from the spare basket, for the next quilt."
    else => "Fetch Nos. {listed(numbers.map(number => "{number}"))} from the spare basket, for the next quilt."
  }
}

pub fn undo_refusal(why: UndoRefusal) -> Text {
  match why {
    :handed_back(number) => "No. {number} was handed back, and can’t be undone"
    :in_bag(number, bag_number) => "No. {number} is in Bag {bag_number}, and can’t be undone"
  }
}

pub fn going_home(bags: Map<Int, Pile>) -> Text {
  names = listed(bags.map((number, pile) => bag(number, pile)))
  match bags.size {
    0 => "There are no bags, so no sheet will go."
    1 => "The sheet for {names} will go, so print it first."
    else => "The sheets for {names} will go, so print them first."
  }
}

fn listed(items: [Text]) -> Text {
  if items.size < 2 { return items.join("") }
  "{items[..items.size - 1].join(", ")} and {items[items.size - 1]}"
}

pub fn destination(day: Day, entry: Entry) -> Text {
  pile = day.pile_of(entry) else return "Spare basket"
  if entry.bag is some(number) { bag(number, pile) } else { pile.name }
}

// Where to find a block that isn't in a bag, as it's said within a sentence.
pub fn place(day: Day, entry: Entry) -> Text { day.pile_of(entry)?.name else "the spare basket" }

// How to trim a block that's in a pile, or why it's in the spare basket.
pub fn advice(day: Day, entry: Entry) -> Text {
  placement = entry.placement else return reason(day, entry.block)
  finish(placement.finish).join(" ")
}

// It's none for a spare.
pub fn progress(day: Day, entry: Entry) -> Text? {
  (placement, pile) = (try entry.placement, try day.pile_of(entry))
  size = dimensions(pile.block_size.turned_like(entry.block.size))
  sewing = if placement.finish == :as_is { "Sews in as {size}." } else { "Cut it to {size}." }
  if entry.bag is not none { return "{sewing} This quilt has been bagged." }
  match day.still_needed(placement.pile_id) {
    0 => "{sewing} That completes the quilt!"
    needed => "{sewing} This quilt needs {needed} more."
  }
}

fn reason(day: Day, spare: Block) -> Text {
  if day.find_place(spare) is some(found) { return "Now fits {day.pile(found.pile_id).name}" }
  miss = spares.nearest_miss(day, spare) else return "There are no piles yet"
  name = day.pile(miss.pile_id).name
  match miss.fit {
    :fits(_) => "{name} is full"
    :too_small(by) => "{length(by)} too small for {name}"
    :wrong_shape(short_by, over_by) =>
      "{length(short_by)} too small for {name} one way, and {length(over_by)} too big the other"
    :too_big(by) => "{length(by)} too big for {name}, which is too much to trim"
    :would_lose_points(by) => "{length(by)} too big for {name}, and trimming would cut its points"
  }
}

pub fn layout(pile: Pile) -> Text {
  "{block_size(pile.block_size)} blocks, {pile.across} across and {pile.down} down"
}

pub fn finished_size(pile: Pile) -> Text {
  (width, height) = pile.finished_size()
  "Finishes at {inches.show(width)} × {length(height)}, with ¼” seams"
}

pub fn tally(pile: Pile, count: Int) -> Text {
  blocks = count.with_noun("block", "blocks")
  match pile.capacity() - count {
    0 => "Has {blocks}, and is ready to sew"
    needed => "Has {blocks}, and needs {needed} more"
  }
}

pub fn pile_refusal(why: PileRefusal) -> Text {
  match why {
    :gone => "This pile has been removed in another tab."
    :has_blocks => "A pile’s size can’t change once it has blocks."
    :too_few_places(blocks) => "The quilt needs room for the {blocks} blocks that it already has."
  }
}
