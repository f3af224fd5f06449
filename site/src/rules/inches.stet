// Lengths, as a quilter's ruler gives them. They're all counted in whole eighths of an inch, so
// nothing is ever rounded.

// One side of a block. It stays under 100 inches, so that "124", which is "12 4" with its space
// missed, is refused.
pub type Length = Int where 1 <= it < 800

const fractions: List<Text> = ["", "⅛", "¼", "⅜", "½", "⅝", "¾", "⅞"]
const decimals: List<Text> = ["000", "125", "250", "375", "500", "625", "750", "875"]

// Writes 99 eighths as "12⅜".
pub fn show(eighths: Int) -> Text {
  require eighths >= 0

  if 0 < eighths < 8 { fractions[eighths] } else { "{eighths / 8}{fractions[eighths % 8]}" }
}

// Writes 99 eighths as "12.375", for a spreadsheet.
pub fn show_decimal(eighths: Int) -> Text {
  require eighths >= 0

  "{eighths / 8}.{decimals[eighths % 8]}"
}

// Whether this text is a way to write this length: its whole inches and then the eighths that are
// left over, or for less than an inch, just a fraction sign.
spec fn means(text: [u8], eighths: Int) -> Bool {
  is_sign_for(text, eighths) or any at in 0..=text.size {
    text[..at].parse_digits(10) == eighths / 8
      and (at == text.size or not text[at].is_digit())
      and means_part(text[at..].trim(), eighths % 8)
  }
}

// The same, for a part of an inch. It goes by arithmetic, so a slip in a list above would show.
spec fn means_part(text: [u8], eighths: Int) -> Bool {
  if is_sign_for(text, eighths) { return true }
  if text.strip_prefix(".") is some(digits) {
    thousandths = digits.pad_end(3, '0')
    return thousandths.size == 3 and thousandths.parse_digits(10) == eighths * 125
  }

  (top, bottom) = (text.strip_prefix("-") else text).cut('/')
  count = top.parse_digits(10) else return false
  below = bottom else return count == eighths
  below.parse_digits(10) is some(parts) and parts > 0 and count * 8 == eighths * parts
}

spec fn is_sign_for(text: [u8], eighths: Int) -> Bool {
  match eighths {
    0 => text == ""
    1 => text == "⅛"
    2 => text == "¼"
    3 => text == "⅜"
    4 => text == "½"
    5 => text == "⅝"
    6 => text == "¾"
    7 => text == "⅞"
    else => false
  }
}

// Reads inches and then eighths, as in "12 3" or "12-3". It also takes "12 3/8", "12⅜" and
// "12.375". Anything that isn't a whole number of eighths is refused, and so "12.3" is.
pub fn read(typed: Str) -> Length? {
  claim if result is some(eighths) {
    means(typed.replace("\"", " ").replace("”", " ").trim(), eighths)
  }

  // An inch mark counts as a space. If it were dropped, 6"4 would be 64 inches.
  bare = typed.replace("\"", " ").replace("”", " ")
  text = bare.trim()
  if fractions.find(text) is some(eighths) { return Length.of(eighths) }

  digit_count = text.bytes.find_where(byte => not byte.is_digit()) else text.size
  whole = try read_digits(text[..digit_count])
  Length.of(Int(whole) * 8 + (try read_eighths(text[digit_count..].trim())))
}

// Reads what follows the whole inches.
fn read_eighths(text: Str) -> Int? {
  claim if result is some(eighths) { 0 <= eighths < 8 and means_part(text, eighths) }

  if fractions.find(text) is some(eighths) { return eighths }
  if text.strip_prefix(".") is some(digits) {
    return try decimals.find(digits.pad_end(3, fill: '0'))
  }

  (top, bottom) = (text.strip_prefix("-") else text).cut('/')
  (count, parts) = (try read_digits(top), try read_digits(bottom else "8"))
  if parts is 2 | 4 | 8 and count < parts { Int(count) * 8 / parts } else { none }
}

fn read_digits(text: Str) -> u8? { u8.of(try text.parse_digits(10)) }

// There are few enough lengths for the build to try them all, in each way that README.md offers.
const all_read_back: Bool = List.filled_by(799, index => index + 1).all(reads_back)

fn reads_back(eighths: Int) -> Bool {
  (whole, part) = (eighths / 8, eighths % 8)
  ways: List<Text> = [
    "{whole} {part}",
    "{whole}-{part}",
    "{whole} {part}/8",
    show(eighths),
    show_decimal(eighths),
  ]
  ways.all(text => read(text) == eighths)
}

// No well-typed length is refused. Since `read` gives only what a text means, it follows that
// `show` and `show_decimal` write each length truly.
pub proof fn every_length_reads_back() { claim all_read_back }
