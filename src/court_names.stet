// Finds a court's name among the other words of a citation.
import ./courts { Court }
import ./numbers { eat_kind, eat_label }
import ./tokens { Cursor, Token }

pub data CourtName { court: Court, certainty: Certainty }

// - `shared`: a court that isn't federal could go by the same name. The states have numbered
//   circuits too, and the District of Columbia has courts of its own.
// - `contradicted`: its title is another sort of court's, as in "U.S. Ct. App., D. Mass.".
pub type Certainty = certain | shared | contradicted

// Returns the court whose name begins at the cursor, and passes it. The name has to stand apart
// from other words, so "Med. Ctr." isn't `med`, and "Bankr. S.D.N.Y." isn't the district court.
pub fn eat_court(edit cursor: Cursor, follows_number: Bool) -> CourtName? {
  follows_judge = follows_number and cursor.sees_mark("-", -2)
  if cursor.sees(:word, -1) and not follows_judge { return none }
  if not follows_number and sees_degree(cursor) { return none }

  var rest = cursor
  title = eat_title(edit rest)
  is_spelled_out = rest.sees_spelling("districtof")
  court = try eat_longest_name(edit rest)
  if rest.tokens_since(cursor) is [word] and is_person(word, follows_number) { return none }
  if not may_follow_court(rest) { return none }
  if court.hears_appeals() and cursor.sees_mark("(", -1) { skip_state(edit rest) }

  cursor = rest
  certainty: Certainty = match title {
    some(sort) if (sort is :appeals) != court.hears_appeals() => :contradicted
    none if court.hears_appeals() or (court is :dcd and is_spelled_out) => :shared
    else => :certain
  }

  CourtName { court, certainty }
}

// Is true for a judge such as "DNH" or a party such as "Ned", which are also courts' ids.
fn is_person(word: Token, follows_number: Bool) -> Bool {
  if word.is_initials() { follows_number } else { word.text.size <= 3 and word.is_capitalized() }
}

// But for their periods and capitals, these are D. Md., `med` and D.S.C.
fn sees_degree(cursor: Cursor) -> Bool {
  match (cursor.peek()?.text, cursor.peek(1)?.text, cursor.peek(2)?.text) {
    (some("D"), some("M"), some("D")) | (some("M"), some("Ed"), _) | (some("D"), some("Sc"), _) =>
      true
    else => false
  }
}

type Title = district | appeals

// Passes words such as "United States District Court for the".
fn eat_title(edit cursor: Cursor) -> Title? {
  var rest = cursor
  _ = rest.eat("inthe")
  if not rest.eat_any(["unitedstates", "us"]) { return none }
  title: Title = if rest.eat_any(["districtcourt", "distct", "dc"]) {
    :district
  } else if rest.eat_any(["courtofappeals", "ctapp", "ca"]) {
    :appeals
  } else {
    return none
  }

  _ = rest.eat_any(["forthe", ",", "-"])
  cursor = rest
  title
}

// "District of the Northern Mariana Islands", or "D.N. Mar. I.", fits in this many tokens.
const max_court_tokens = 6

fn eat_longest_name(edit cursor: Cursor) -> Court? {
  var spelling = "", longest: (Court, Int)? = none
  for offset in 0..max_court_tokens {
    token = cursor.peek(offset) else break
    if token.class is :mark { break }
    if offset > 0 and token.class is :digits and not token.is_joined { break }  // "CA1 1:03-12"
    spelling.add(token.text)
    if courts.find(spelling) is some(court) { longest = (court, offset + 1) }
  }

  (court, size) = try longest
  cursor.advance(size)
  court
}

// Passes the "(Kan.)" of "(10th Cir. (Kan.) 2004)", by which Westlaw says where an appeal is from.
fn skip_state(edit cursor: Cursor) {
  var rest = cursor, state = ""
  if not rest.eat("(") { return }
  while rest.peek() is some(token) and token.class is :word {
    state.add(token.text)
    rest.advance()
  }

  has_district = ["d", "nd", "ed"].any(district => courts.find("{district}{state}") is not none)
  if has_district and rest.eat(")") { cursor = rest }
}

pub const date_words: [Str] = [
  "filed", "decided", "jan", "january", "feb", "february", "mar", "march", "apr", "april", "may",
  "jun", "june", "jul", "july", "aug", "august", "sep", "sept", "september", "oct", "october",
  "nov", "november", "dec", "december",
]

fn may_follow_court(cursor: Cursor) -> Bool {
  var rest = cursor
  not rest.sees(:word)
    or rest.eat_any(date_words)
    or eat_label(edit rest)
    or eat_kind(edit rest) is not none
}
