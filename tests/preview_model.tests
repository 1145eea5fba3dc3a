// A slow model of `preview`, which follows README.md and tries every word-aligned window.
import excerpts { Span }
import ./model { Case }

pub data PreviewCase { case: Case, count: Size, gap: Size, blank_lines: List<Span> }

// Tries every pair of line feeds.
pub fn blank_lines_of(text: Str) -> List<Span> {
  feeds = List.filled_by(text.size, at => at).filter(at => text[at] == '\n')
  feeds.flat_map(first => {
    feeds
      .filter(last => first < last and text[first + 1..last].bytes.all(byte => " \t\r".has(byte)))
      .map(last => Span { start: first, end: last + 1 })
  })
}

// Whether any of these bytes is part of a blank line.
pub fn PreviewCase.meets_blank_line(self, start: Size, end: Size) -> Bool {
  @blank_lines.any(line => max(line.start, start) < min(line.end, end))
}

pub fn PreviewCase.terms_in(self, spans: [Span]) -> Size {
  Set.of(spans.flat_map(span => @case.terms_in(span).keys())).size
}

pub fn PreviewCase.length(self, spans: [Span]) -> Int {
  spans.sum(span => span.size()) + @gap * max(spans.size - 1, 0)
}

fn PreviewCase.model_cores(self) -> List<Span> {
  windows = @case.windows().filter(window => not @meets_blank_line(window.start, window.end))
  var cores = List<Span>()
  while cores.size < @count {
    room = @case.limit - cores.sum(core => core.size() + @gap)
    candidates = windows.filter(window => {
      window.size() <= room
        and cores.all(core => core.end <= window.start or window.end <= core.start)
        and @terms_in(cores + [window]) > @terms_in(cores)
    })

    shortest = candidates.map(window => window.size()).min() else break
    var share = room / (@count - cores.size)
    if shortest > share { share = shortest }

    var within = candidates.filter(window => window.size() <= share)
    within.sort_by(window => (-@terms_in(cores + [window]), window.size(), window.start))
    cores.push(within[0])
  }

  if @count > 0 and windows.first() is some(single) and @terms_in([single]) >= @terms_in(cores) {
    return [single]
  }

  cores.sorted_by(core => core.start)
}

// For each paragraph, the shortest window that holds all its matches which are inside this one.
pub fn PreviewCase.parts_of(self, window: Span) -> List<Span> {
  widened = @case.matches.filter(each => each.start < each.end).map(each => Span {
    start: @case.edges.filter(at => at <= each.start).reversed()[0],
    end: @case.edges.filter(at => at >= each.end)[0],
  })

  inside =
    widened.filter(each => window.covers(each) and not @meets_blank_line(each.start, each.end))
  parts = inside.map(each => {
    beside = inside.filter(other => {
      not @meets_blank_line(min(each.start, other.start), max(each.end, other.end))
    })

    Span {
      start: beside.map(other => other.start).sorted()[0],
      end: beside.map(other => other.end).sorted().reversed()[0],
    }
  })

  Set.of(parts).keys().sorted_by(part => part.start)
}

pub fn PreviewCase.can_replace(self, parts: [Span], window: Span) -> Bool {
  @terms_in(parts) == @terms_in([window]) and parts.size <= @count and @length(parts) <= @case.limit
}

pub data Modeled { span: Span, core: Span }

fn PreviewCase.join(self, edit passages: List<Modeled>) {
  for i in reverse 1..max(passages.size, 1) {
    (first, second) = (passages[i - 1], passages[i])
    if second.span.start > first.span.end + @gap { continue }
    if @meets_blank_line(first.span.end, second.span.start) { continue }
    passages.remove(i)
    passages[i - 1] = Modeled {
      span: Span { start: first.span.start, end: second.span.end },
      core: Span { start: first.core.start, end: second.core.end },
    }
  }
}

// The first edge from `low` on, and then past any spaces and marks that a cut left over.
fn PreviewCase.start_from(self, low: Int, core_start: Size) -> Size {
  edge = @case.edges.filter(at => at >= low)[0]
  is_start = edge == 0 or @blank_lines.any(line => line.end == edge)
  var tidy = edge
  for at in edge..core_start {
    byte = @case.text[at]
    if byte.is_space() { tidy = at + 1 } else if is_start or not ".,;:!?)]".has(byte) { break }
  }

  if @case.edges.has(tidy) { tidy } else { edge }
}

// The last edge up to `high`, and then back before any spaces.
fn PreviewCase.end_by(self, high: Int, core_end: Size) -> Size {
  edge = @case.edges.filter(at => at <= high).reversed()[0]
  tidy = core_end + @case.text[core_end..edge].trim_end().size
  if @case.edges.has(tidy) { tidy } else { edge }
}

fn PreviewCase.add_context(self, edit passages: [Modeled]) {
  for i in 0..passages.size {
    core = passages[i].core
    offer = (@case.limit - @length(passages.map(each => each.span))) / (passages.size - i)
    var low = max(core.start - @case.context, passages.get(i - 1)?.span.end else 0)
    var high = min(core.end + @case.context, passages.get(i + 1)?.span.start else @case.text.size)
    while @meets_blank_line(low, core.start) { low += 1 }
    while @meets_blank_line(core.end, high) { high -= 1 }

    first_half = core.start - @start_from(max(low, core.start - offer / 2), core.start)
    end = @end_by(min(high, core.end + offer - first_half), core.end)
    start = @start_from(max(low, core.start - (offer - (end - core.end))), core.start)
    passages[i].span = Span { start, end }
  }
}

fn PreviewCase.arranged(self, cores: [Span]) -> List<Modeled> {
  var passages = cores.map(core => Modeled { span: core, core })
  @join(edit passages)
  @add_context(edit passages)
  @join(edit passages)
  passages
}

pub fn PreviewCase.model(self) -> List<Modeled> {
  if @count == 0 { return [] }
  windows = @case.windows()
  best = windows.first() else {
    spaces = @case.text.size - @case.text.trim_start().size
    start = if @case.edges.has(spaces) { spaces } else { 0 }
    opening = Span { start, end: @end_by(start + @case.limit, start) }
    return if opening.size() > 0 { [Modeled { span: opening, core: opening }] } else { [] }
  }

  passages = @arranged(@model_cores())
  shown = @terms_in(passages.map(each => each.span))
  if shown >= @terms_in([best]) { return passages }

  var parts = List<Span>()
  for part in @parts_of(best) {
    if @terms_in(parts + [part]) > @terms_in(parts) { parts.push(part) }
  }

  if @can_replace(parts, best) { @arranged(parts) } else { @arranged([best]) }
}
