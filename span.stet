// The bytes of a text from `start` up to, but not including, `end`.
pub data Span { start: Size, end: Size } where start <= end

pub fn Span.size(self) -> Size {
  claim @start + result == @end

  @end - @start
}

pub fn Span.covers(self, other: Span) -> Bool {
  claim result == (@start <= other.start <= other.end <= @end)

  @start <= other.start and other.end <= @end
}

// Returns this part of the text, which has to be the text that the span came from.
pub fn Span.of(self, text: Str) -> Str {
  require text.is_boundary(@start), text.is_boundary(@end)

  text[@start..@end]
}

pub spec fn are_apart(a: Span, b: Span) -> Bool { a.end <= b.start or b.end <= a.start }

pub spec fn never_overlap(spans: [Span]) -> Bool {
  every j in 0..spans.size {
    every i in 0..j { are_apart(spans[i], spans[j]) }
  }
}

pub spec fn are_in_text_order(spans: [Span]) -> Bool {
  every j in 0..spans.size {
    every i in 0..j { spans[i].end <= spans[j].start }
  }
}

// The length of the spans, with a gap after each.
pub spec fn length_with_gaps(spans: [Span], gap: Int) -> Int {
  spans.sum(span => span.end - span.start + gap)
}
