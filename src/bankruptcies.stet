// A bankruptcy court shares its district's name, but numbers its own cases.
import ./numbers { eat_label }
import ./tokens { Cursor, Token }

const sure_words: [Str] = [
  "bankr", "bkrtcy", "bkc", "bap", "bankruptcycourt", "advpro", "advproc", "adversaryproceeding",
]

// These are also in parties' names, so they count only before a label, as in "Adv. Case No.".
const label_words: [Str] = [
  "bankruptcy", "bk", "bky", "adversary", "adv", "chapter7", "chapter11", "chapter13", "ch7",
  "ch11", "ch13",
]

pub fn is_mentioned(all_tokens: [Token]) -> Bool {
  var cursor = Cursor.new(all_tokens)
  while cursor.peek() is not none {
    if sees_bankruptcy(cursor) { return true }
    cursor.advance()
  }

  false
}

fn sees_bankruptcy(cursor: Cursor) -> Bool {
  var rest = cursor
  if rest.eat_any(sure_words) or rest.eat("-bk") or rest.eat("(bankruptcy") { return true }
  if not rest.eat_any(label_words) { return false }
  if eat_label(edit rest) { return true }

  has_noun = rest.sees(:word)
  rest.advance()
  has_noun and eat_label(edit rest)
}
