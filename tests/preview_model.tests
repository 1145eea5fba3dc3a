// Compares `preview` with a model that follows README.md, and tries every word-aligned window.
import excerpts { Match, Passage, Span, preview }
import random
import ./cases { draw_case, picked }
import ./model { Case }

data PreviewCase { case: Case, count: Size, gap: Size, blank_lines: List<Span> }

// Tries every pair of line feeds.
fn blank_lines_of(text: Str) -> List<Span> {
  feeds = List.filled_by(text.size, at => at).filter(at => text[at] == '\n')
  feeds.flat_map(first => {
    feeds
      .filter(last => first < last and text[first + 1..last].bytes.all(byte => " \t\r".has(byte)))
      .map(last => Span { start: first, end: last + 1 })
  })
}

// Whether any of these bytes is part of a blank line.
fn PreviewCase.meets_blank_line(self, start: Size, end: Size) -> Bool {
  @blank_lines.any(line => max(line.start, start) < min(line.end, end))
}

// A few short paragraphs whose terms only just fit the limit, so that the cores often miss one.
fn draw_clauses(edit rng: random.Rng) -> PreviewCase {
  var text = "", matches = List<Match<model.Term>>()
  for _ in 0..rng.between(4, 9) {
    if text != "" {
      text.add(if rng.chance(0.3) { "\n\n" } else { " " })
    }

    start = text.size
    text.add("a".repeat(rng.between(1, 6)))
    if rng.chance(0.8) {
      reach = if rng.chance(0.1) { 3 } else { 0 }
      matches.push(Match { term: rng.below(5), start: max(0, start - reach), end: text.size })
    }
  }

  edges =
    List.filled_by(text.size + 1, at => Size(at)).filter(at => excerpts.is_word_boundary(text, at))
  whole = Case {
    text,
    edges,
    has_own_test: false,
    matches,
    limit: text.size,
    context: rng.below(3),
  }

  limit = (whole.windows().first()?.size() else 0) + rng.below(4)
  PreviewCase {
    case: Case { ..whole, limit },
    count: rng.between(1, 4),
    gap: rng.below(5),
    blank_lines: blank_lines_of(text),
  }
}

// The texts are long for their limits, or else one passage would usually cover every term. Half
// of them have enough line feeds to make a few blank lines. Some clauses come after them.
fn draw_previews(seed: u32) -> List<PreviewCase> {
  var rng = random.new(seed)
  long = List.filled_by(40, i => {
    drawn =
      draw_case(edit rng, most_chars: 70, more_chars: if i < 20 { "" } else { "\n\n\n\n\n\t" })
    limit = rng.below(45)
    context = if rng.chance(0.5) { limit } else { drawn.context }
    count = if rng.chance(0.1) { 99 } else { rng.below(6) }
    blank_lines = blank_lines_of(drawn.text)
    PreviewCase { case: Case { ..drawn, limit, context }, count, gap: rng.below(6), blank_lines }
  })

  long + List.filled_by(40, _ => draw_clauses(edit rng))
}

fn PreviewCase.previewed(self) -> List<Passage<model.Term>> {
  Case { text, edges, has_own_test, matches, limit, context } = @case
  if not has_own_test {
    return preview(text, matches, limit, @count, context, gap: @gap)
  }

  preview(text, matches, limit, @count, context, (_, at) => edges.has(at), @gap)
}

fn PreviewCase.terms_in(self, spans: [Span]) -> Size {
  Set.of(spans.flat_map(span => @case.terms_in(span).keys())).size
}

fn PreviewCase.length(self, spans: [Span]) -> Int {
  spans.sum(span => span.size()) + @gap * max(spans.size - 1, 0)
}

fn PreviewCase.model_cores(self) -> List<Span> {
  windows = @case.windows().filter(window => not @meets_blank_line(window.start, window.end))
  var cores = List<Span>()
  while cores.size < @count {
    room = @case.limit - cores.sum(core => core.size() + @gap)
    candidates = windows.filter(window => {
      window.size() <= room
        and cores.all(core => core.end <= window.start or window.end <= core.start)
        and @terms_in(cores + [window]) > @terms_in(cores)
    })

    shortest = candidates.map(window => window.size()).min() else break
    var share = room / (@count - cores.size)
    if shortest > share { share = shortest }

    var within = candidates.filter(window => window.size() <= share)
    within.sort_by(window => (-@terms_in(cores + [window]), window.size(), window.start))
    cores.push(within[0])
  }

  if @count > 0 and windows.first() is some(single) and @terms_in([single]) >= @terms_in(cores) {
    return [single]
  }

  cores.sorted_by(core => core.start)
}

// For each paragraph, the shortest window that holds all its matches which are inside this one.
fn PreviewCase.parts_of(self, window: Span) -> List<Span> {
  widened = @case.matches.filter(each => each.start < each.end).map(each => Span {
    start: @case.edges.filter(at => at <= each.start).reversed()[0],
    end: @case.edges.filter(at => at >= each.end)[0],
  })

  inside =
    widened.filter(each => window.covers(each) and not @meets_blank_line(each.start, each.end))
  parts = inside.map(each => {
    beside = inside.filter(other => {
      not @meets_blank_line(min(each.start, other.start), max(each.end, other.end))
    })

    Span {
      start: beside.map(other => other.start).sorted()[0],
      end: beside.map(other => other.end).sorted().reversed()[0],
    }
  })

  Set.of(parts).keys().sorted_by(part => part.start)
}

fn PreviewCase.can_replace(self, parts: [Span], window: Span) -> Bool {
  @terms_in(parts) == @terms_in([window]) and parts.size <= @count and @length(parts) <= @case.limit
}

data Modeled { span: Span, core: Span }

fn PreviewCase.join(self, edit passages: List<Modeled>) {
  for i in reverse 1..max(passages.size, 1) {
    (first, second) = (passages[i - 1], passages[i])
    if second.span.start > first.span.end + @gap { continue }
    if @meets_blank_line(first.span.end, second.span.start) { continue }
    passages.remove(i)
    passages[i - 1] = Modeled {
      span: Span { start: first.span.start, end: second.span.end },
      core: Span { start: first.core.start, end: second.core.end },
    }
  }
}

// The first edge from `low` on, and then past any spaces and marks that a cut left over.
fn PreviewCase.start_from(self, low: Int, core_start: Size) -> Size {
  edge = @case.edges.filter(at => at >= low)[0]
  is_start = edge == 0 or @blank_lines.any(line => line.end == edge)
  var tidy = edge
  for at in edge..core_start {
    byte = @case.text[at]
    if byte.is_space() { tidy = at + 1 } else if is_start or not ".,;:!?)]".has(byte) { break }
  }

  if @case.edges.has(tidy) { tidy } else { edge }
}

// The last edge up to `high`, and then back before any spaces.
fn PreviewCase.end_by(self, high: Int, core_end: Size) -> Size {
  edge = @case.edges.filter(at => at <= high).reversed()[0]
  tidy = core_end + @case.text[core_end..edge].trim_end().size
  if @case.edges.has(tidy) { tidy } else { edge }
}

fn PreviewCase.add_context(self, edit passages: [Modeled]) {
  for i in 0..passages.size {
    core = passages[i].core
    offer = (@case.limit - @length(passages.map(each => each.span))) / (passages.size - i)
    var low = max(core.start - @case.context, passages.get(i - 1)?.span.end else 0)
    var high = min(core.end + @case.context, passages.get(i + 1)?.span.start else @case.text.size)
    while @meets_blank_line(low, core.start) { low += 1 }
    while @meets_blank_line(core.end, high) { high -= 1 }

    first_half = core.start - @start_from(max(low, core.start - offer / 2), core.start)
    end = @end_by(min(high, core.end + offer - first_half), core.end)
    start = @start_from(max(low, core.start - (offer - (end - core.end))), core.start)
    passages[i].span = Span { start, end }
  }
}

fn PreviewCase.arranged(self, cores: [Span]) -> List<Modeled> {
  var passages = cores.map(core => Modeled { span: core, core })
  @join(edit passages)
  @add_context(edit passages)
  @join(edit passages)
  passages
}

fn PreviewCase.model(self) -> List<Modeled> {
  if @count == 0 { return [] }
  windows = @case.windows()
  best = windows.first() else {
    spaces = @case.text.size - @case.text.trim_start().size
    start = if @case.edges.has(spaces) { spaces } else { 0 }
    opening = Span { start, end: @end_by(start + @case.limit, start) }
    return if opening.size() > 0 { [Modeled { span: opening, core: opening }] } else { [] }
  }

  passages = @arranged(@model_cores())
  shown = @terms_in(passages.map(each => each.span))
  if shown >= @terms_in([best]) { return passages }

  var parts = List<Span>()
  for part in @parts_of(best) {
    if @terms_in(parts + [part]) > @terms_in(parts) { parts.push(part) }
  }

  if @can_replace(parts, best) { @arranged(parts) } else { @arranged([best]) }
}

test "a preview is what following its rules by hand gives" (seed: u32) {
  for drawn in draw_previews(seed) {
    expect drawn.previewed().map(each => Modeled { span: each.span, core: each.core })
      == drawn.model()
  }
}

test "a preview fits its limit, and shows as many terms as the best single passage" (seed: u32) {
  for drawn in draw_previews(seed) {
    spans = drawn.previewed().map(passage => passage.span)
    expect spans.size <= drawn.count and drawn.length(spans) <= drawn.case.limit
    for best in picked(drawn.case, min(drawn.count, 1)) {
      expect drawn.terms_in(spans) >= best.terms.size
    }
  }
}

test "a preview's passages are whole words, in order, and parted by more than a gap or a blank line" (
  seed: u32,
) {
  for drawn in draw_previews(seed) {
    spans = drawn.previewed().map(passage => passage.span)
    for i, span in spans {
      expect span.size() > 0 and drawn.case.edges.has(span.start) and drawn.case.edges.has(span.end)
      for earlier in spans[..i] {
        expect earlier.end + drawn.gap < span.start
          or drawn.meets_blank_line(earlier.end, span.start)
      }
    }
  }
}

test "context holds no part of a blank line" (seed: u32) {
  for drawn in draw_previews(seed) {
    for passage in drawn.previewed() {
      expect not drawn.meets_blank_line(passage.span.start, passage.core.start)
      expect not drawn.meets_blank_line(passage.core.end, passage.span.end)
    }
  }
}

test "a paragraph previews as it would if it were the whole text, and whole if there's room" (
  seed: u32,
) {
  var rng = random.new(seed)
  for _ in 0..40 {
    before = ["Hi.\n\n", "\n\n", "Hi\r\n \t\r\n", "Hi\n\n\n"][rng.below(4)]
    (lead, rest) = (cases.draw_punctuated(edit rng), cases.draw_punctuated(edit rng))
    paragraph = "{lead}#{rest}"
    (limit, context) = if rng.chance(0.3) { (99, 99) } else { (rng.between(1, 24), rng.below(14)) }
    alone = shown_around(paragraph, lead.size, limit, context)
    expect shown_around("{before}{paragraph}\n\nBob", before.size + lead.size, limit, context)
      == alone
    if limit == 99 { expect alone == [paragraph.trim()] }
  }
}

// Returns the passages' text, for a match of one byte.
fn shown_around(text: Str, at: Size, limit: Size, context: Size) -> List<Text> {
  preview(text, [Match { term: 0, start: at, end: at + 1 }], limit, context: context)
    .map(passage => copy passage.span.of(text))
}

test "a core crosses a blank line only to show more terms than any one paragraph could" (
  seed: u32,
) {
  for drawn in draw_previews(seed) {
    passages = drawn.previewed()
    for passage in passages {
      core = passage.core
      if passage.terms.is_empty() or not drawn.meets_blank_line(core.start, core.end) { continue }
      expect passages.size == 1 and core == picked(drawn.case, 1)[0].core
      for other in drawn.case.windows() {
        expect drawn.meets_blank_line(other.start, other.end)
          or drawn.terms_in([other]) < passage.terms.size
      }
    }
  }
}

test "no passage runs paragraphs together if it could be cut between them, and lose no term" (
  seed: u32,
) {
  for drawn in draw_previews(seed) {
    for passage in drawn.previewed() {
      core = passage.core
      if passage.terms.is_empty() or not drawn.meets_blank_line(core.start, core.end) { continue }
      expect not drawn.can_replace(drawn.parts_of(core), core)
    }
  }
}

test "the terms and highlights are those of every match that a passage covers" (seed: u32) {
  for drawn in draw_previews(seed) {
    case = drawn.case
    for passage in drawn.previewed() {
      expect passage.terms == case.terms_in(passage.span)
      expect passage.highlights.map(each => each.span) == case.model_highlights(passage.span)
      expect passage.highlights.all(each => each.terms == case.terms_in(each.span))
    }
  }
}

test "the order of the matches doesn't change a preview, and nor do repeats" (seed: u32) {
  var rng = random.new(seed)
  for drawn in draw_previews(seed) {
    case = drawn.case
    var matches = case.matches + case.matches.first_items(3)
    rng.shuffle(edit matches)
    shuffled = PreviewCase { ..drawn, case: Case { ..case, matches } }.previewed()
    expect shuffled == drawn.previewed()
    for i, passage in drawn.previewed() {
      case.expect_same_order(passage.terms, shuffled[i].terms, passage.span)
    }
  }
}
