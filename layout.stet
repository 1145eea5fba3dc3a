// Turns a preview's cores into its passages.
import ./span { Span }

// Where a passage is in the text. The span is the core, and any context around it.
pub data Extent { span: Span, core: Span }

// Returns the passages for these cores, which have to be in the text's order.
pub fn arrange(cores: [Span], gap: Size) -> List<Extent> {
  join(cores.map(core => Extent { span: core, core }), gap)
}

// Joins neighbors whose text between them is no longer than the mark that would replace it.
fn join(extents: [Extent], gap: Size) -> List<Extent> {
  var joined = List<Extent>()
  for extent in extents {
    if edit joined.last() is some(last) and extent.span.start - last.span.end <= gap {
      last.span.end = extent.span.end
      last.core.end = extent.core.end
    } else {
      joined.push(extent)
    }
  }

  joined
}
