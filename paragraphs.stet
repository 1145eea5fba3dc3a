// Finds where blank lines part a text into paragraphs.
import ./span { Span }

// Two blank lines in a row share the line feed between them.
pub type Paragraphs { pub readonly text_size: Size, blank_lines: List<Span> }
  claim every line in @blank_lines { line.start < line.end <= @text_size }
  claim are_rising(@blank_lines)

const padding = ascii_set(" \t\r")

pub fn Paragraphs.new(text: Str) -> Paragraphs {
  claim result.text_size == text.size
  claim every start: Int, end: Int {
    result.is_clear(start, end) == not meets_blank_line(text, start, end)
  }

  var blank_lines = List<Span>(), at = 0
  while text.bytes[at..].find('\n') is some(distance) {
    decreases text.size - at
    invariant every line in blank_lines { is_blank_line(text, line) and line.end <= at + 1 }
    invariant every line: Span {
      if is_blank_line(text, line) and line.start < at { blank_lines.has(line) }
    }

    start = at + distance
    at = text.bytes.skip(start + 1, padding)
    if at < text.size and text[at] == '\n' { blank_lines.push(Span { start, end: at + 1 }) }
  }

  Paragraphs { text_size: text.size, blank_lines }
}

// Returns all the text that can be reached from this offset without taking any part of a blank
// line. Inside one, that's nothing.
pub fn Paragraphs.around(self, at: Size) -> Span {
  claim result.start <= at <= result.end <= max(at, @text_size)
    and @is_clear(result.start, result.end)
  claim every span: Span {
    if span.start <= result.end and result.start <= span.end <= @text_size {
      result.covers(span) == @is_clear(span.start, span.end)
    }
  }

  next = @blank_lines.partition_point(line => line.end <= at)
  start = if next > 0 { @blank_lines[next - 1].end } else { 0 }
  end = if next < @blank_lines.size { @blank_lines[next].start } else { @text_size }
  if at <= end { Span { start, end } } else { Span { start: at, end: at } }
}

// Returns the span, with all the text that can be reached from either of its ends. That's its
// paragraph, unless it crosses a blank line.
pub fn Paragraphs.around_span(self, span: Span) -> Span {
  Span { start: @around(span.start).start, end: @around(span.end).end }
}

// Whether the span holds no part of a blank line.
pub fn Paragraphs.is_unbroken(self, span: Span) -> Bool {
  claim if span.end <= @text_size { result == @is_clear(span.start, span.end) }

  span.end <= @around(span.start).end
}

// The claims above are written in terms of these definitions.

// Whether no byte from `start` up to `end` is part of one of the blank lines that were found.
pub spec fn Paragraphs.is_clear(self, start: Int, end: Int) -> Bool {
  every line in @blank_lines { max(line.start, start) >= min(line.end, end) }
}

pub spec fn is_in_paragraph(span: Span, paragraphs: Paragraphs) -> Bool {
  span.end <= paragraphs.text_size and paragraphs.is_clear(span.start, span.end)
}

spec fn are_rising(lines: [Span]) -> Bool {
  every j in 0..lines.size {
    every i in 0..j {
      lines[i].start <= lines[j].start and lines[i].end <= lines[j].end
    }
  }
}

pub spec fn is_blank_line(text: Str, line: Span) -> Bool {
  line.start + 2 <= line.end <= text.size
    and text[line.start] == '\n'
    and text[line.end - 1] == '\n'
    and every at in line.start + 1..line.end - 1 { text[at] is ' ' | '\t' | '\r' }
}

// Whether any byte from `start` up to `end` is part of a blank line.
pub spec fn meets_blank_line(text: Str, start: Int, end: Int) -> Bool {
  any line: Span {
    is_blank_line(text, line) and max(line.start, start) < min(line.end, end)
  }
}
