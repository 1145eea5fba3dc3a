// Widens hits to whole words.
import ./hits { Hit, is_sorted_by_end, is_sorted_by_start, terms_in }
import ./span { Span }

// Whether a passage may start or end at byte `at`. The text's own ends always qualify and the
// middle of a character never does, so the caller's test isn't asked about those.
pub fn is_edge(text: Str, at: Size, is_boundary: fn(Str, Size) -> Bool) -> Bool {
  claim if result { text.is_boundary(at) }
  claim if at == 0 or at == text.size { result }
  claim if 0 < at < text.size and text.is_boundary(at) { result == is_boundary(text, at) }

  at == 0 or at == text.size or (text.is_boundary(at) and is_boundary(text, at))
}

// Moves both ends of each hit outward to the nearest edge, and sorts the hits by their ends.
//
// Taking the hits in order lets those in one word share a search, so each byte is tested at most
// twice, even if the text is one long word.
pub fn widen(text: Str, edit hits: [Hit], is_boundary: fn(Str, Size) -> Bool) {
  proved require every hit in hits { hit.span.start < hit.span.end <= text.size }
  claim is_sorted_by_end(hits)
  claim every hit in hits { hit.span.start < hit.span.end <= text.size }
  claim every hit in hits { is_whole_characters(text, hit.span) }

  // The next claim says this too, but it calls the caller's test, so it doesn't cover one that
  // keeps state or uses a port. A hit's term is used as an index whatever the test is.
  claim every hit in hits {
    any given in old hits { hit.term == given.term }
  }

  claim every hit in hits {
    any given in old hits { widens_to(text, given, hit, is_boundary) }
  }

  claim every given in old hits {
    any hit in hits { widens_to(text, given, hit, is_boundary) }
  }

  hits.sort_by_int(hit => hit.span.start)
  widen_starts(text, edit hits, is_boundary)
  hits.sort_by_int(hit => hit.span.end)
  widen_ends(text, edit hits, is_boundary)
}

fn widen_starts(text: Str, edit hits: [Hit], is_boundary: fn(Str, Size) -> Bool) {
  proved require is_sorted_by_start(hits)
  claim hits.size == old hits.size
  claim every hit in hits { text.is_boundary(hit.span.start) }
  claim every i, given in old hits {
    hits[i].term == given.term
      and hits[i].span.end == given.span.end
      and hits[i].span.start <= given.span.start
  }

  claim every i, given in old hits {
    is_edge_before(text, hits[i].span.start, given.span.start, is_boundary)
  }

  var searched = 0, edge = 0
  for done, edit hit in hits {
    invariant searched == if done == 0 { 0 } else { (old hits)[done - 1].span.start }
    invariant is_edge_before(text, edge, searched, is_boundary)

    var at = hit.span.start
    while at > searched and not is_edge(text, at, is_boundary) {
      invariant every inside in at + 1..=hit.span.start {
        not is_aligned(text, inside, is_boundary)
      }

      at -= 1
    }

    if at > searched { edge = at }
    searched = hit.span.start
    hit.span.start = edge
  }
}

fn widen_ends(text: Str, edit hits: [Hit], is_boundary: fn(Str, Size) -> Bool) {
  proved require is_sorted_by_end(hits), every hit in hits { hit.span.end <= text.size }
  claim hits.size == old hits.size and is_sorted_by_end(hits)
  claim every hit in hits { text.is_boundary(hit.span.end) }
  claim every i, given in old hits {
    hits[i].term == given.term
      and hits[i].span.start == given.span.start
      and given.span.end <= hits[i].span.end <= text.size
  }

  claim every i, given in old hits {
    is_edge_after(text, hits[i].span.end, given.span.end, is_boundary)
  }

  var edge = 0
  for done, edit hit in hits {
    invariant is_sorted_by_end(hits[..done]) and edge <= text.size
    invariant is_edge_after(
      text,
      edge,
      if done == 0 { 0 } else { (old hits)[done - 1].span.end },
      is_boundary,
    )

    if hit.span.end > edge {
      edge = hit.span.end
      while edge < text.size and not is_edge(text, edge, is_boundary) {
        invariant every inside in hit.span.end..edge { not is_aligned(text, inside, is_boundary) }

        edge += 1
      }
    }

    hit.span.end = edge
  }
}

// The claims above are written in terms of these definitions.

// It's opaque so that proofs don't wander into the caller's test.
pub spec fn is_aligned(text: Str, at: Size, is_boundary: fn(Str, Size) -> Bool) -> Bool {
  opaque

  claim if result { text.is_boundary(at) }

  is_edge(text, at, is_boundary) returns _ and is_edge(text, at, is_boundary)
}

pub spec fn is_whole_words(text: Str, span: Span, is_boundary: fn(Str, Size) -> Bool) -> Bool {
  is_aligned(text, span.start, is_boundary) and is_aligned(text, span.end, is_boundary)
}

// This follows from `is_whole_words`, but a claim that calls the caller's test doesn't cover one
// that keeps state or uses a port. So whatever a `proved require` needs is also claimed without it.
pub spec fn is_whole_characters(text: Str, span: Span) -> Bool {
  text.is_boundary(span.start) and text.is_boundary(span.end)
}

pub spec fn widens_to(text: Str, given: Hit, hit: Hit, is_boundary: fn(Str, Size) -> Bool) -> Bool {
  hit.term == given.term
    and is_edge_before(text, hit.span.start, given.span.start, is_boundary)
    and is_edge_after(text, hit.span.end, given.span.end, is_boundary)
}

// Whether `edge` is the last edge at or before `at`.
pub spec fn is_edge_before(
  text: Str,
  edge: Size,
  at: Size,
  is_boundary: fn(Str, Size) -> Bool,
) -> Bool {
  edge <= at
    and is_aligned(text, edge, is_boundary)
    and every inside in edge + 1..=at { not is_aligned(text, inside, is_boundary) }
}

// Whether `edge` is the first edge at or after `at`.
pub spec fn is_edge_after(
  text: Str,
  edge: Size,
  at: Size,
  is_boundary: fn(Str, Size) -> Bool,
) -> Bool {
  at <= edge <= text.size
    and is_aligned(text, edge, is_boundary)
    and every inside in at..edge { not is_aligned(text, inside, is_boundary) }
}

// A window of whole words holds a widened hit just when it holds the hit itself.
pub proof fn keeps_terms(
  text: Str,
  narrow: [Hit],
  wide: [Hit],
  term_count: Size,
  window: Span,
  is_boundary: fn(Str, Size) -> Bool,
) {
  require is_whole_words(text, window, is_boundary)
  require every hit in wide {
    any given in narrow { widens_to(text, given, hit, is_boundary) }
  }

  require every given in narrow {
    any hit in wide { widens_to(text, given, hit, is_boundary) }
  }

  claim terms_in(wide, term_count, window) == terms_in(narrow, term_count, window)
}
