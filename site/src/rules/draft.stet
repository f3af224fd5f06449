// What the volunteer has typed so far, and the block that it stands for.
import unicode
import ./fit { Block, Dimensions }
import ./inches

// `points` is none until the points key has been tapped.
pub data Draft {
  maker: Text = "",
  width: Text = "",
  height: Text = "",
  points: Bool? = none,
  is_just_marked: Bool = false,
}

pub type Field = maker | width | height

// P marks points too, except where it could be part of a name. An input method may send the wide
// forms of + and =.
pub fn Field.is_points_key(self, key: Str) -> Bool {
  key is "+" | "=" | "＋" | "＝" or (self != :maker and key is "p" | "P")
}

pub fn Field.without_points_keys(self, text: Str) -> Text {
  keys_of(text).filter(key => not @is_points_key(key)).join("")
}

fn keys_of(text: Str) -> List<Text> { text.chars.list().map(key => "{key}") }

// The keys that a change to a field's text has put in it.
pub fn keys_added(before: Str, after: Str) -> List<Text> {
  (had, has) = (keys_of(before), keys_of(after))
  most_kept = min(had.size, has.size)
  var start = 0, end = 0
  while start < most_kept and had[start] == has[start] { start += 1 }
  while start + end < most_kept and had[had.size - 1 - end] == has[has.size - 1 - end] { end += 1 }
  has[start..has.size - end].list()
}

// The first field that's missing or can't be read.
pub data Incomplete { field: Field }

pub fn Draft.text(self, field: Field) -> Str {
  match field {
    :maker => @maker
    :width => @width
    :height => @height
  }
}

// Whether nothing is typed in any field. Points may still be marked.
pub fn Draft.is_blank(self) -> Bool {
  unicode.trim(@maker).is_empty() and @width.is_blank() and @height.is_blank()
}

// After an undo, a draft with no name in it corrects the block that was undone.
pub fn Draft.is_correction(self, follows_undo: Bool) -> Bool {
  follows_undo and unicode.trim(@maker).is_empty()
}

// Whether Has points is ticked. A correction starts with the undone block's points.
pub fn Draft.is_marked(self, last: Block?, follows_undo: Bool) -> Bool {
  @points else (@is_correction(follows_undo) and last?.has_points == true)
}

// A tap means "has points", even if they're marked already or repeated from the last block. Only a
// second tap in a row unmarks them, so someone who taps once for each star never has one trimmed.
pub fn Draft.tap_points(edit self) {
  spec marks = not old @is_just_marked
  claim self == Draft { ..old self, points: marks, is_just_marked: marks }

  @is_just_marked = not @is_just_marked
  @points = @is_just_marked
}

// A click on the box isn't a tap, so the tap after it still marks points.
pub fn Draft.set_points(edit self, has_points: Bool) {
  @points = has_points
  @is_just_marked = false
}

// Called when the volunteer does anything but tap. A mark always stays.
pub fn Draft.end_taps(edit self, keeps_unmarking: Bool) {
  claim self == Draft {
    ..old self,
    points: if old @points == true or keeps_unmarking { old @points } else { none },
    is_just_marked: false,
  }

  @is_just_marked = false
  if @points == false and not keeps_unmarking { @points = none }
}

// A blank name stands for the last maker. Measurements are only ever repeated together with the
// maker, so a new person's block can't be sorted without being measured. After an undo, `last` is
// the block that was undone.
pub fn Draft.to_block(self, last: Block?, follows_undo: Bool = false) -> Block {
  spec name = unicode.trim(@maker)
  spec is_empty = name.is_empty() and @width.is_blank() and @height.is_blank()
  claim if succeeds and @points == true { result.has_points }
  claim if is_empty and last is some(before) {
    succeeds and result == Block { ..before, has_points: @points else before.has_points }
  }

  claim if succeeds and not is_empty {
    inches.read(@width) == result.size.width and inches.read(@height) == result.size.height
  }

  claim if succeeds {
    if name.is_empty() { last?.maker == result.maker } else { result.maker == name }
  }

  // Correcting an undone block never loses its points, unless they're unmarked. Any other new size
  // has points only if they're marked.
  spec corrects_star = follows_undo and name.is_empty() and last?.has_points == true
  claim if succeeds and corrects_star { result.has_points == (@points != false) }
  claim if succeeds and not is_empty and not corrects_star {
    result.has_points == (@points == true)
  }

  // A well-typed block is accepted, and any other is stopped at the first field that's wrong.
  spec has_maker = not name.is_empty() or last is not none
  claim if not is_empty {
    succeeds == (has_maker and inches.read(@width) is not none and inches.read(@height) is not none)
  }

  claim if fails lack {
    match lack.field {
      :maker => not has_maker
      :width => has_maker and inches.read(@width) is none
      :height => has_maker and inches.read(@width) is not none
    }
  }

  if @is_blank() and last is some(before) {
    return Block { ..before, has_points: @points else before.has_points }
  }

  var maker: Text = unicode.trim(@maker)
  if maker.is_empty() { maker = last?.maker else fail Incomplete { field: :maker } }
  width = inches.read(@width) else fail Incomplete { field: :width }
  height = inches.read(@height) else fail Incomplete { field: :height }
  Block { maker, size: Dimensions { width, height }, has_points: @is_marked(last, follows_undo) }
}
