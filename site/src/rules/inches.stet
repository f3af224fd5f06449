// Lengths, as a quilter's ruler gives them. They're all counted in whole eighths of an inch, so
// nothing is ever rounded.

// One side of a block. It stays under 100 inches, so that "124", which is "12 4" with its space
// missed, is refused.
pub type Length = Int where 1 <= it < 800

const fractions: List<Text> = ["", "⅛", "¼", "⅜", "½", "⅝", "¾", "⅞"]
const decimals: List<Text> = ["000", "125", "250", "375", "500", "625", "750", "875"]

// Writes 99 eighths as "12⅜".
pub fn show(eighths: Int) -> Text {
  require eighths >= 0

  if 0 < eighths < 8 { fractions[eighths] } else { "{eighths / 8}{fractions[eighths % 8]}" }
}

// Writes 99 eighths as "12.375", for a spreadsheet.
pub fn show_decimal(eighths: Int) -> Text {
  require eighths >= 0

  "{eighths / 8}.{decimals[eighths % 8]}"
}

// Reads inches and then eighths, as in "12 3" or "12-3". It also takes "12 3/8", "12⅜" and
// "12.375". Anything that isn't a whole number of eighths is refused, and so "12.3" is.
pub fn read(typed: Str) -> Length? {
  // An inch mark counts as a space. If it were dropped, 6"4 would be 64 inches.
  bare = typed.replace("\"", " ").replace("”", " ")
  text = bare.trim()
  if fractions.find(text) is some(eighths) { return Length.of(eighths) }

  digit_count = text.bytes.find_where(byte => not byte.is_digit()) else text.size
  whole = try read_digits(text[..digit_count])
  Length.of(Int(whole) * 8 + (try read_eighths(text[digit_count..].trim())))
}

// Reads what follows the whole inches.
fn read_eighths(text: Str) -> Int? {
  if fractions.find(text) is some(eighths) { return eighths }
  if text.strip_prefix(".") is some(digits) {
    return try decimals.find(digits.pad_end(3, fill: '0'))
  }

  (top, bottom) = (text.strip_prefix("-") else text).cut('/')
  (count, parts) = (try read_digits(top), try read_digits(bottom else "8"))
  if parts is 2 | 4 | 8 and count < parts { Int(count) * 8 / parts } else { none }
}

fn read_digits(text: Str) -> u8? { u8.of(try text.parse_digits(10)) }
