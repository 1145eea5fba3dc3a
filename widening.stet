// Widens hits to whole words.
import ./sweep { Hit, is_sorted_by_end }

// Whether a passage may start or end at byte `at`. The text's own ends always qualify and the
// middle of a character never does, so the caller's test isn't asked about those.
pub fn is_edge(text: Str, at: Size, is_boundary: fn(Str, Size) -> Bool) -> Bool {
  at == 0 or at == text.size or (text.is_boundary(at) and is_boundary(text, at))
}

// Moves both ends of each hit outward to the nearest edge, and sorts the hits by their ends.
//
// Taking the hits in order lets those in one word share a search, so each byte is tested at most
// twice, even if the text is one long word.
pub fn widen(text: Str, edit hits: [Hit], is_boundary: fn(Str, Size) -> Bool) {
  claim is_sorted_by_end(hits)
  claim every hit in hits {
    any given in old hits { hit.term == given.term }
  }

  hits.sort_by_int(hit => hit.span.start)
  widen_starts(text, edit hits, is_boundary)
  hits.sort_by_int(hit => hit.span.end)
  widen_ends(text, edit hits, is_boundary)
}

fn widen_starts(text: Str, edit hits: [Hit], is_boundary: fn(Str, Size) -> Bool) {
  claim hits.size == old hits.size
    and every i in 0..hits.size { hits[i].term == (old hits)[i].term }

  var searched = 0, edge = 0
  for edit hit in hits {
    var at = hit.span.start
    while at > searched and not is_edge(text, at, is_boundary) { at -= 1 }
    if at > searched { edge = at }
    searched = hit.span.start
    hit.span.start = edge
  }
}

fn widen_ends(text: Str, edit hits: [Hit], is_boundary: fn(Str, Size) -> Bool) {
  claim hits.size == old hits.size
    and every i in 0..hits.size { hits[i].term == (old hits)[i].term }
  claim is_sorted_by_end(hits)

  var edge = 0
  for done, edit hit in hits {
    invariant every i in 0..done { hits[i].span.end <= edge }
    invariant is_sorted_by_end(hits[..done])

    if hit.span.end > edge {
      edge = hit.span.end
      while edge < text.size and not is_edge(text, edge, is_boundary) { edge += 1 }
    }

    hit.span.end = edge
  }
}
