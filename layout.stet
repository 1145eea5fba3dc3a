// Turns a preview's cores into its passages.
import ./paragraphs { Paragraphs }
import ./span { Span, are_in_text_order, length_with_gaps }
import ./surroundings
import ./widening { is_whole_characters, is_whole_words }

// Where a passage is in the text. The span is the core, and any context around it.
pub data Extent { span: Span, core: Span }

// Returns the passages for these cores, which have to be in the text's order and fit the limit.
pub fn arrange(
  text: Str,
  paragraphs: Paragraphs,
  cores: [Span],
  limit: Size,
  context: Size,
  gap: Size,
  is_boundary: fn(Str, Size) -> Bool,
) -> List<Extent> {
  proved require are_in_text_order(cores), paragraphs.text_size == text.size
  proved require every core in cores { core.start < core.end and is_whole_characters(text, core) }
  proved require length_with_gaps(cores, gap) <= limit + gap
  claim result.size <= cores.size and length_with_gaps(spans_of(result), gap) <= limit + gap
  claim are_in_order(result) and are_parted(result, paragraphs, gap)
  claim every extent in result {
    adds_at_most(extent, context) and has_clear_context(extent, paragraphs)
  }

  claim if every core in cores { paragraphs.is_clear(core.start, core.end) } {
    every extent in result { paragraphs.is_clear(extent.core.start, extent.core.end) }
  }

  claim if cores.size == 1 { result.size == 1 and result[0].core == cores[0] }
  claim every core in cores {
    any extent in result { extent.core.covers(core) }
  }

  claim if every core in cores { is_whole_words(text, core, is_boundary) } {
    every extent in result {
      is_whole_words(text, extent.span, is_boundary)
        and is_whole_words(text, extent.core, is_boundary)
    }
  }

  var extents = join(cores.map(core => Extent { span: core, core }), paragraphs, gap)
  share_context(text, paragraphs, edit extents, limit, context, gap, is_boundary)
  join(extents, paragraphs, gap)
}

// Joins neighbors whose text between them is no longer than the mark that would replace it, and
// holds no part of a blank line.
fn join(extents: [Extent], paragraphs: Paragraphs, gap: Size) -> List<Extent> {
  proved require are_in_order(extents)
  proved require every extent in extents { extent.span.end <= paragraphs.text_size }
  claim result.size <= extents.size and are_in_order(result) and are_parted(result, paragraphs, gap)
  claim if are_clear(extents, paragraphs) { are_clear(result, paragraphs) }
  claim length_with_gaps(spans_of(result), gap) <= length_with_gaps(spans_of(extents), gap)
  claim every extent in extents {
    any each in result { each.core.covers(extent.core) }
  }

  claim every each in result { has_ends_from(each, extents) }

  var joined = List<Extent>()
  for done, extent in extents {
    invariant length_with_gaps(spans_of(joined), gap)
      <= length_with_gaps(spans_of(extents[..done]), gap)

    // Joining two passages takes in only the text between them, which has just been tested.
    invariant if are_clear(extents, paragraphs) { are_clear(joined, paragraphs) }

    if edit joined.last() is some(last)
        and extent.span.start - last.span.end <= gap
        and paragraphs.is_unbroken(Span { start: last.span.end, end: extent.span.start }) {
      last.span.end = extent.span.end
      last.core.end = extent.core.end
    } else {
      joined.push(extent)
    }
  }

  joined
}

// Offers each passage in turn an equal part of the length that's still unused. It stops at its
// neighbors and at blank lines.
fn share_context(
  text: Str,
  paragraphs: Paragraphs,
  edit extents: [Extent],
  limit: Size,
  context: Size,
  gap: Size,
  is_boundary: fn(Str, Size) -> Bool,
) {
  proved require are_in_order(extents), length_with_gaps(spans_of(extents), gap) <= limit + gap
  proved require every extent in extents { is_whole_characters(text, extent.span) }
  proved require every extent in extents { extent.span == extent.core }
  proved require paragraphs.text_size == text.size
  claim every each in extents {
    each.span.end <= text.size and has_clear_context(each, paragraphs)
  }

  claim are_in_order(extents) and length_with_gaps(spans_of(extents), gap) <= limit + gap
  claim extents.size == old extents.size and every each in extents { adds_at_most(each, context) }
  claim every i, given in old extents { extents[i].core == given.core }
  claim every i, given in old extents {
    if is_whole_words(text, given.span, is_boundary) {
      is_whole_words(text, extents[i].span, is_boundary)
    }
  }

  // Each passage is counted with a gap after it, and the last one's is given back.
  var unused = limit + gap
  for done, extent in extents {
    // With `sum` in place of this loop, an importer can't prove that it doesn't overflow.
    invariant unused == limit + gap - length_with_gaps(spans_of(extents[..done]), gap)
    invariant unused >= length_with_gaps(spans_of(extents[done..]), gap)

    unused -= extent.span.size() + gap
  }

  for i in 0..extents.size {
    invariant 0 <= unused == limit + gap - length_with_gaps(spans_of(extents), gap)
    invariant are_in_order(extents)
    invariant every j in i..extents.size { extents[j] == (old extents)[j] }

    core = extents[i].span
    (previous, next) = (extents.get(i - 1)?.span, extents.get(i + 1)?.span)
    room = surroundings.room_around(core, previous, next, paragraphs.around_span(core), context)
    offer = unused / (extents.size - i)
    extents[i].span = surroundings.grow(text, core, room, core.size() + offer, is_boundary)
    unused -= extents[i].span.size() - core.size()
  }
}

// The claims above are written in terms of these definitions.

pub spec fn spans_of(extents: [Extent]) -> [Span] { extents.map(extent => extent.span) }

// Whether each passage holds a core that isn't empty, and they're in order.
pub spec fn are_in_order(extents: [Extent]) -> Bool {
  (every each in extents {
    each.span.start <= each.core.start < each.core.end <= each.span.end
  })
    and every j in 0..extents.size {
      every i in 0..j { extents[i].span.end <= extents[j].span.start }
    }
}

// Whether each two passages have more than a gap between them, or else part of a blank line.
pub spec fn are_parted(extents: [Extent], paragraphs: Paragraphs, gap: Int) -> Bool {
  every j in 0..extents.size {
    every i in 0..j {
      extents[i].span.end + gap < extents[j].span.start
        or not paragraphs.is_clear(extents[i].span.end, extents[j].span.start)
    }
  }
}

spec fn are_clear(extents: [Extent], paragraphs: Paragraphs) -> Bool {
  every each in extents { paragraphs.is_clear(each.span.start, each.span.end) }
}

pub spec fn has_clear_context(extent: Extent, paragraphs: Paragraphs) -> Bool {
  paragraphs.is_clear(extent.span.start, extent.core.start)
    and paragraphs.is_clear(extent.core.end, extent.span.end)
}

pub spec fn adds_at_most(extent: Extent, context: Int) -> Bool {
  extent.core.start - extent.span.start <= context and extent.span.end - extent.core.end <= context
}

// Whether the passage starts as one of these does, and ends as one does.
spec fn has_ends_from(extent: Extent, parts: [Extent]) -> Bool {
  (any each in parts {
    each.span.start == extent.span.start and each.core.start == extent.core.start
  })
    and any each in parts {
      each.span.end == extent.span.end and each.core.end == extent.core.end
    }
}
