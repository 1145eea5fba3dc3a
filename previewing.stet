// Decides where a preview's passages are.
import ./choosing
import ./layout { Extent }
import ./paragraphs { Paragraphs }
import ./surroundings
import ./sweep { Hit, best_window }

// Returns up to `count` passages in the text's order, or the text's opening if no hit fits.
pub fn place(
  text: Str,
  hits: [Hit],
  term_count: Size,
  limit: Size,
  count: Size,
  context: Size,
  gap: Size,
  is_boundary: fn(Str, Size) -> Bool,
) -> List<Extent> {
  best = best_window(hits, term_count, 0, limit) else {
    core = surroundings.opening(text, limit, is_boundary)
    return if core.size() > 0 { [Extent { span: core, core }] } else { [] }
  }

  paragraphs = Paragraphs.new(text)
  cores = choosing.choose_cores(hits, term_count, paragraphs, best, limit, count, gap)
  extents = layout.arrange(text, paragraphs, cores, limit, context, gap, is_boundary)
  spans = extents.map(extent => extent.span)
  if choosing.count_terms(hits, term_count, spans) >= best.terms { return extents }

  // A preview never shows fewer terms than the best single passage, even if that one crosses a
  // blank line. The terms are counted last because context may bring in the ones that the cores
  // lack.
  layout.arrange(text, paragraphs, [best.span], limit, context, gap, is_boundary)
}
