// What the examples use to find matches, and to write out the passages that come back.
import excerpts { Match, Passage }
import text_search

// Each word of the query is a term, which matches wherever it occurs.
pub fn search(text: Str, query: Str) -> List<Match<Text>> {
  query.words().list().flat_map(word => {
    text_search.find_all(text, word)
      .map(at => Match<Text> { term: word, start: at.start, end: at.end })
  })
}

// Returns each passage's text, as in "pay the fee".
pub fn texts_of(text: Str, passages: [Passage<Text>]) -> List<Text> {
  passages.map(passage => copy passage.span.of(text))
}

// Returns the passage's text with its highlights in brackets, as in "pay the [fee]".
pub fn marked(text: Str, passage: Passage<Text>) -> Text {
  var line = ""
  for piece in passage.pieces() {
    match piece {
      :plain(span) => line.add(span.of(text))
      :highlighted(highlight) => line.add("[{highlight.span.of(text)}]")
    }
  }

  line
}

// Returns each passage's range and its marked text, as in "0..11 pay the [fee]".
pub fn shown(text: Str, passages: [Passage<Text>]) -> List<Text> {
  passages.map(passage => "{passage.span.start}..{passage.span.end} {marked(text, passage)}")
}
