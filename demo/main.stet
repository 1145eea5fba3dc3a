// Two programs' use of the package: a mail client's search results, and a contract review.
import excerpts { Match, Passage }
import text_search

const mail: Str = "Hi Zoë, thanks for lunch at the café. The March invoice went out last week, and "
  + "I'm sorry it was late. Our records show that two older invoices are still unpaid, and one is "
  + "now overdue. Could you look into it before Friday? The café's bill is on me next time."

const reply: Str = "\nThanks for the reminder. I'll ask our accountant to pay both of them today."

const contract: Str = "4. The Supplier may change its fees at its sole discretion. 5. The Customer "
  + "shall indemnify the Supplier against all claims. 6. Notices are given in writing. 7. This "
  + "agreement renews automatically, at fees set in the Supplier's sole discretion, and the "
  + "Customer shall indemnify it for any shortfall."

table Risk  | phrase: Str {
  one_sided | "sole discretion"
  indemnity | "indemnify"
  renewal   | "renews automatically"
}

// Any search will do, as long as it gives offsets in bytes.
fn find<Term: Copy>(text: Str, phrase: Str, term: Term) -> List<Match<Term>> {
  text_search.find_all(text, phrase).map(at => Match { term, start: at.start, end: at.end })
}

// For HTML, escape the text of each piece and wrap the highlights in <mark>.
fn marked<Term: Key + Copy>(text: Str, passage: Passage<Term>) -> Text {
  var line = ""
  for piece in passage.pieces() {
    match piece {
      :plain(span) => line.add(span.of(text))
      :highlighted(highlight) => line.add("[{highlight.span.of(text)}]")
    }
  }

  line
}

fn quoted<Term: Key + Copy>(text: Str, passage: Passage<Term>) -> Text {
  before = if passage.span.start > 0 { "…" } else { "" }
  after = if passage.span.end < text.size { "…" } else { "" }
  "{before}{marked(text, passage)}{after}"
}

// The list of results has one line for each mail, even if only its subject matched.
fn list_results(query: Str) {
  Console.print("Results for \"{query}\":")
  for body in [mail, reply] {
    matches = query.words().list().flat_map(word => find(body, word, word))
    passages = excerpts.preview(body, matches, limit: 64)
    Console.print("  {passages.map(passage => marked(body, passage)).join("…")}")
  }
}

fn quote_mail(query: Str) {
  Console.print("Mail that matches \"{query}\":")
  matches = query.words().list().flat_map(word => find(mail, word, word))
  for passage in excerpts.pick(mail, matches, limit: 70, count: 2, context: 25) {
    Console.print("  {quoted(mail, passage)}")
  }
}

fn review_contract() {
  Console.print("Where risky phrases meet:")
  matches = Risk.all.flat_map(risk => find(contract, risk.phrase, risk))
  for passage in excerpts.pick(contract, matches, limit: 110, count: 5) {
    risks = Risk.all.filter(risk => passage.terms.has(risk)).map(risk => risk.name)
    Console.print("  {risks.join(", ")}: {quoted(contract, passage)}")
  }
}

fn main() {
  list_results("invoice overdue cafe")
  quote_mail("invoice overdue cafe")
  review_contract()
}
