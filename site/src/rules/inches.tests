test "every way of typing twelve and three eighths is read" {
  typed = each("12 3", " 12  3 ", "12-3", "12 3/8", "12-3/8", "12⅜", "12 ⅜", "12.375", "12 3\"")
  expect read(typed) == 99
}

test "halves and quarters are turned into eighths" {
  expect read(each("12 4", "12 1/2", "12 2/4", "12.5", "12.50", "12½”")) == 100
  expect read(each("12", "12 0", "12.0")) == 96
}

test "an inch mark never runs two numbers together" {
  expect read(each("6\"4", "6”4", "6\" 4", "6\"1/2")) == 52
  expect read("12\"3") == 99
  expect read("1\"2 4") is none
}

test "what can't be read exactly is refused" {
  expect read(each("", "0", "124", "12 8", "12 34", "12.3", "12 1/3", "12 1/0", "12 3/")) is none
  expect read(each("-12", "+12", "twelve", "12 3 1", "123/8", "12-", "99999999999999999999"))
    is none
}

test "lengths are written as a quilter would" {
  expect [0, 1, 6, 8, 99, 100].map(show) == ["0", "⅛", "¾", "1", "12⅜", "12½"]
  expect [0, 99, 100].map(show_decimal) == ["0.000", "12.375", "12.500"]
}

test "every length reads back, however it's written" {
  for eighths in 1..800 {
    for text in [show(eighths), show_decimal(eighths), "{eighths / 8} {eighths % 8}"] {
      expect read(text) == Length.of(eighths)
    }
  }
}

test "no text makes the reader panic" (typed: Text) { _ = read(typed) }
