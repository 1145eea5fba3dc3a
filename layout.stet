// Turns a preview's cores into its passages.
import ./span { Span }
import ./surroundings

// Where a passage is in the text. The span is the core, and any context around it.
pub data Extent { span: Span, core: Span }

// Returns the passages for these cores, which have to be in the text's order and fit the limit.
// With no cores, it returns the text's opening.
pub fn arrange(
  text: Str,
  cores: [Span],
  limit: Size,
  context: Size,
  gap: Size,
  is_boundary: fn(Str, Size) -> Bool,
) -> List<Extent> {
  if cores.is_empty() {
    core = surroundings.opening(text, limit, is_boundary)
    return if core.size() > 0 { [Extent { span: core, core }] } else { [] }
  }

  var extents = join(cores.map(core => Extent { span: core, core }), gap)
  share_context(text, edit extents, limit, context, gap, is_boundary)
  join(extents, gap)
}

// Joins neighbors whose text between them is no longer than the mark that would replace it.
fn join(extents: [Extent], gap: Size) -> List<Extent> {
  var joined = List<Extent>()
  for extent in extents {
    if edit joined.last() is some(last) and extent.span.start - last.span.end <= gap {
      last.span.end = extent.span.end
      last.core.end = extent.core.end
    } else {
      joined.push(extent)
    }
  }

  joined
}

// Offers each passage in turn an equal part of the length that's still unused.
fn share_context(
  text: Str,
  edit extents: [Extent],
  limit: Size,
  context: Size,
  gap: Size,
  is_boundary: fn(Str, Size) -> Bool,
) {
  // Each passage is counted with a gap after it, and the last one's is given back.
  var unused = limit + gap - extents.sum(extent => extent.span.size() + gap)
  for i in 0..extents.size {
    before = extents[i].span
    free_start = if i > 0 { extents[i - 1].span.end } else { 0 }
    free_end = if i + 1 < extents.size { extents[i + 1].span.start } else { text.size }
    room = Span {
      start: max(free_start, before.start - context),
      end: min(free_end, before.end + context),
    }

    offer = unused / (extents.size - i)
    extents[i].span = surroundings.grow(text, before, room, before.size() + offer, is_boundary)
    unused -= extents[i].span.size() - before.size()
  }
}
