fn paragraph_around(text: Str, at: Size) -> Str { Paragraphs.new(text).around(at).of(text) }

test "a paragraph runs from one blank line to the next, or to the text's end" {
  text = "Hi,\n\nThanks.\n\n\nBob"
  expect paragraph_around(text, each(0..=3)) == "Hi,"
  expect paragraph_around(text, each(5..=12)) == "Thanks."
  expect paragraph_around(text, each(15..=18)) == "Bob"
}

test "a blank line may hold spaces, tabs and carriage returns, but what's beside it isn't its own" {
  text = "a \r\n \t\r\n b"
  expect paragraph_around(text, 0) == "a \r"
  expect paragraph_around(text, 10) == " b"
}

test "nothing can be reached from inside a blank line, or from between two" {
  expect paragraph_around("a\n \n\t\nb", each(2..=5)) == ""
}

test "a single line break parts nothing, and nor does a line of other white space" {
  text = each("", "\n", "a\nb\n ", "a\r\n  b", "a\r\rb", "a\n\u{a0}\nb", "a\n\u{c}\nb")
  expect paragraph_around(text, 0) == text
}
