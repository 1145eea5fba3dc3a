// The lemma behind the proof that keeping to paragraphs loses no term that one of them could show.
part of paragraph_sweep

// A span that's within a paragraph, and covers one of that paragraph's hits but no earlier one,
// covers only hits that were swept with it.
proof fn sweeping_a_paragraph(
  found: Window?,
  paragraph: Span,
  hits: [Hit],
  swept: [Hit],
  term_count: Int,
  from: Int,
  limit: Int,
  span: Span,
) {
  require sweep.is_unbeaten(found, swept, term_count, max(from, paragraph.start), limit)
  require sweep.fits(span, from, limit), paragraph.covers(span)
  require every hit in hits {
    if span.covers(hit.span) { swept.has(hit) }
  }

  require any hit in swept { span.covers(hit.span) and hit.term < term_count }
  claim found is some(window) and terms_in(hits, term_count, span) <= window.covered_count

  prove terms_in(hits, term_count, span) <= terms_in(swept, term_count, span)
  prove every hit in swept {
    if span.covers(hit.span) and hit.term < term_count { terms_in(swept, term_count, span) > 0 }
  } by {
    prove has_term(swept, range_list(0, term_count)[hit.term], span)
  }
}
