// Finds a court's name among the other words of a citation.
import ./courts { Court }
import ./numbers { eat_kind, eat_label }
import ./tokens { Cursor }

// "District of the Northern Mariana Islands", or "D.N. Mar. I.", fits in this many tokens.
const max_court_tokens = 6

// Returns the court whose name begins at the cursor, and passes it. The name has to stand apart
// from other words, so "Med. Ctr." isn't `med`, and "Bankr. S.D.N.Y." isn't the district court.
pub fn eat_court(edit cursor: Cursor, follows_number: Bool) -> Court? {
  follows_judge = follows_number and cursor.sees_mark("-", -2)
  if cursor.sees(:word, -1) and not follows_judge { return none }

  var spelling = "", longest: (Court, Int)? = none
  for offset in 0..max_court_tokens {
    token = cursor.peek(offset) else break
    if token.class is :mark { break }
    if offset > 0 and token.class is :digits and not token.is_joined { break }  // "CA1 1:03-12"
    spelling.add(token.text)
    if courts.find(spelling) is some(court) { longest = (court, offset + 1) }
  }

  (court, size) = try longest
  if size == 1 and follows_number and cursor.sees_initials() { return none }  // Judge DNH

  var rest = cursor
  rest.advance(size)
  if not may_follow_court(rest) { return none }
  cursor = rest
  court
}

const date_words: [Str] = [
  "filed", "jan", "january", "feb", "february", "mar", "march", "apr", "april", "may", "jun",
  "june", "jul", "july", "aug", "august", "sep", "sept", "september", "oct", "october", "nov",
  "november", "dec", "december",
]

fn may_follow_court(cursor: Cursor) -> Bool {
  var rest = cursor
  not rest.sees(:word)
    or rest.eat_any(date_words)
    or eat_label(edit rest)
    or eat_kind(edit rest) is not none
}
