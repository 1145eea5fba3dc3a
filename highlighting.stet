// Turns a span and the hits in it into a passage, with its terms and highlights.
part of excerpts

fn passage_at<Term: Key + Copy>(
  shown: Span,
  core: Span,
  hits: [Hit],
  vocabulary: [Term],
) -> Passage<Term> {
  proved require is_sorted_by_end(hits)
  proved require every hit in hits { hit.term < vocabulary.size and hit.span.start < hit.span.end }
  claim result.span == shown and result.core == core
  claim marks_hits_in(shown, result.highlights, hits, vocabulary)
  claim are_terms_of_hits_in(shown, result.terms, hits, vocabulary)

  inside = hits_inside(hits, shown)
  highlights = highlights_of(inside, vocabulary)
  Passage { span: shown, core, terms: Set.of(inside.map(hit => vocabulary[hit.term])), highlights }
}

// Returns the hits that the span covers, sorted by their starts.
fn hits_inside(hits: [Hit], shown: Span) -> List<Hit> {
  proved require is_sorted_by_end(hits), every hit in hits { hit.span.start < hit.span.end }
  claim is_sorted_by_start(result) and are_inside(result, hits, shown)

  var inside = covered_by(hits, shown)
  inside.sort_by_int(hit => hit.span.start)
  inside
}

// Gives each hit a highlight, which it shares with any that it overlaps.
fn highlights_of<Term: Key + Copy>(hits: [Hit], vocabulary: [Term]) -> List<Highlight<Term>> {
  proved require is_sorted_by_start(hits)
  proved require every hit in hits { hit.term < vocabulary.size and hit.span.start < hit.span.end }
  claim marks_hits(result, hits, vocabulary)

  var highlights = List<Highlight<Term>>()
  for done, hit in hits {
    invariant every highlight in highlights { is_run(highlight.span, hits[..done]) }
    invariant every each in hits[..done] { is_marked(each, highlights, vocabulary) }

    if edit highlights.last() is some(last) and hit.span.start < last.span.end {
      last.span.end = max(last.span.end, hit.span.end)
      last.terms.add(vocabulary[hit.term])
    } else {
      highlights.push(Highlight { span: hit.span, terms: Set.of([vocabulary[hit.term]]) })
    }
  }

  highlights
}
