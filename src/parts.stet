// Says what each stretch of a citation is: a docket number, a court, or something between them.
import ./court_names { CourtName, date_words, eat_court }
import ./numbers { Number, eat_kind, eat_label, eat_number, is_full_year }
import ./tokens { Cursor, Token }

// - `more_numbers`: the number before this begins a list, whose others may not be readable.
// - `end_of_number`: a number whose beginning can't be read, such as "H-01-cv-3624".
// - `unread_number`: what comes next may be a case's number, in a form that isn't known.
// - `history`: a word that brings in another decision.
// - `other_label`: words such as "ECF No.", after which a number isn't a docket's.
pub type Part =
  | number(Number)
  | more_numbers
  | end_of_number
  | unread_number
  | court(CourtName)
  | history
  | date_word
  | other_label
  | word(Token)
  | digits
  | mark(Text)

// After one of these words, "No. 12-3" isn't a docket, and nor is the year of "(J.P.M.D.L. 1991)".
const other_numbered_things: [Str] = [
  "ecf", "doc", "dkt", "order", "exhibit", "ex", "local", "rule", "document", "docketentry",
  "publ", "publiclaw", "rep", "jpmdl", "panmdl",
]

// These words bring in another decision, as in "aff'd, 12 F.3d 4 (1st Cir.)". A court on one side
// of them isn't the court of a number on the other.
const history_words: [Str] = [
  "aff'd", "aff'g", "affirmed", "affirming", "rev'd", "rev'g", "reversed", "reversing", "vacated",
  "vacating", "modified", "modifying", "remanded", "remanding", "transferred", "transferring",
  "denied", "dismissed", "granted", "citing", "quoting", "removed", "overruled", "cert",
  "appealdocketed", "appealfiled", "consolidatedinto", "consolidatedwith",
]

pub fn split(all_tokens: [Token]) -> List<Part> {
  var cursor = Cursor.new(all_tokens), parts = List<Part>(), follows_number = false

  // A bare number may begin the citation, follow a court that begins it, or continue a list.
  var allows_bare = true
  while cursor.peek() is not none {
    start = cursor
    if eat_number(edit cursor, allows_bare) is some(number) {
      is_whole = number is :mdl(_) or has_label(start, cursor) or not ends_with_head(parts, start)
      parts.push(if is_whole { :number(number) } else { :end_of_number })
      follows_number = true
      skip_suffixes(edit cursor)
      if continues_list(cursor, is_plural: cursor.has_passed("nos", start)) {
        parts.push(:more_numbers)
      }

      allows_bare = eat_separator(edit cursor)
    } else if eat_court(edit cursor, follows_number) is some(name) {
      parts.push(:court(name))
      _ = eat_separator(edit cursor)
      allows_bare = start.is_at_start()
    } else {
      if sees_unread_number(cursor) { parts.push(:unread_number) }
      parts.push(eat_other(edit cursor))
      allows_bare = false
    }
  }

  parts
}

fn has_label(start: Cursor, end: Cursor) -> Bool {
  ["no", "nos", "number", "case", "docket", "#"].any(label => end.has_passed(label, start))
}

// Is true if the number at the cursor seems to have begun in the parts before it, as it does in
// "H-01-cv-3624", "l:04-cv-12" and "No. 1 04-cv-12".
fn ends_with_head(parts: [Part], cursor: Cursor) -> Bool {
  link = if parts.last() is some(:mark(mark)) { mark[..] } else { "" }
  if link is "," | "(" | ")" { return false }

  head_at = parts.size - if link.is_empty() { 1 } else { 2 }
  head = parts.get(head_at) else return false
  is_short = head is :digits or (head is :word(word) and word.text.size <= 3)
  is_after_label = head_at > 0 and has_word(parts[head_at - 1..head_at], ["no", "nos", "number"])
  is_attached = link is "-" | ":" | "/" | "\u{fffd}"
    and cursor.peek(-1)?.is_joined == true
    and (cursor.peek()?.is_joined == true or (head is :digits and link == ":"))
  is_short and (is_after_label or is_attached)
}

fn eat_other(edit cursor: Cursor) -> Part {
  if cursor.eat_any(history_words) { return :history }
  if cursor.eat_any(date_words) { return :date_word }
  if cursor.eat_any(other_numbered_things) {
    _ = eat_label(edit cursor)
    return :other_label
  }

  token = cursor.peek() else panic("the citation hasn't ended")
  cursor.advance()
  match token.class {
    :word => :word(token)
    :digits => :digits
    :mark => :mark(token.text)
  }
}

// Passes the "-JSR" of "04-cv-12-JSR", the "(JSR)" of "04 Civ. 12 (JSR)" or the "-ag" of
// "04-12-ag".
fn skip_suffixes(edit cursor: Cursor) {
  loop {
    if cursor.sees_mark("-") and (cursor.sees_initials(1) or sees_appeal_type(cursor, 1)) {
      cursor.advance(2)
    } else if cursor.sees_mark("(") and cursor.sees_initials(1) and cursor.sees_mark(")", 2) {
      cursor.advance(3)
    } else {
      return
    }
  }
}

fn sees_appeal_type(cursor: Cursor, offset: Int) -> Bool {
  cursor.peek(offset) is some(token)
    and token.class is :word
    and token.text.size == 2
    and token.is_joined
    and not cursor.sees_joined(:digits, offset + 1)  // "-ca2" is a court.
}

fn eat_separator(edit cursor: Cursor) -> Bool {
  has_mark = cursor.eat_any([",", ";", ":", "/"])
  cursor.eat_any(["and", "&"]) or has_mark
}

const list_links: [Str] = ["to", "through", "or", "c/w", "consolidatedwith"]

// Is true after the first number of "Nos. 04-12, -13" or "No. 04-12 (Lead) c/w 04-13".
fn continues_list(cursor: Cursor, is_plural: Bool) -> Bool {
  var rest = cursor
  while eat_ornament(edit rest) {}
  has_separator = eat_separator(edit rest)
  has_link = rest.eat_any(list_links) or rest.eat("-") or has_separator
  _ = rest.eat("-")
  digits = rest.eat_digits() else return false

  // After "No.", the digits may instead begin a date, a reporter's volume or a circuit.
  is_other = is_full_year(digits)
    or rest.sees_mark("/")
    or (rest.sees(:word) and not rest.sees_spelling("and"))
  has_link and (is_plural or not is_other)
}

// Passes one of the things that courts add to a number, such as "-MORENO", " JSW" or "(Lead)".
fn eat_ornament(edit cursor: Cursor) -> Bool {
  if cursor.sees_mark("-") and (cursor.sees_joined(:word, 1) or cursor.sees_joined(:digits, 1)) {
    cursor.advance(2)
  } else if cursor.sees_mark("(") and cursor.sees_mark(")", 2) {
    cursor.advance(3)
  } else if cursor.sees_initials() {
    cursor.advance()
  } else {
    return false
  }

  true
}

// Is true at "H-01-3624" or "04-ml-12", or at a phrase such as "Civ. No. 1234" or "No. M 21".
fn sees_unread_number(cursor: Cursor) -> Bool {
  has_dashes = cursor.sees_mark("-", 1) and cursor.sees_mark("-", 3) and cursor.sees(:digits, 4)
  if has_dashes and cursor.sees(:word) != cursor.sees(:word, 2) { return true }

  // These are parts of names: "Flight No. 007" and "In re Asbestos (No. 2)".
  if cursor.sees(:word, -1) or cursor.sees_mark("(", -1) { return false }
  var rest = cursor
  _ = eat_kind(edit rest)
  if not eat_label(edit rest) or rest.sees_spelling("mdl") { return false }
  if rest.sees_initials() { rest.advance() }
  _ = rest.eat("-")
  rest.sees(:digits)
}

// ## Runs of words

// Returns the words that these parts begin with, looking past any links.
pub fn first_words(parts: [Part]) -> [Part] {
  rest = parts[(parts.find_where(part => not is_link(part)) else parts.size)..]
  rest[..(rest.find_where(part => part is not :word(_)) else rest.size)]
}

// Returns the words that these parts end with, looking past any links.
pub fn last_words(parts: [Part]) -> [Part] {
  rest = parts[..((parts.find_last_where(part => not is_link(part)) else -1) + 1)]
  rest[((rest.find_last_where(part => part is not :word(_)) else -1) + 1)..]
}

// Any mark but ")" may join the pieces of a name.
fn is_link(part: Part) -> Bool { part is :mark(mark) and mark != ")" }

pub fn has_word(parts: [Part], spellings: [Str]) -> Bool {
  parts.any(part => {
    part is :word(word) and spellings.any(spelling => word.text.equals_no_case_ascii(spelling))
  })
}

pub fn is_case_name(parts: [Part]) -> Bool { has_word(parts, ["v", "vs", "re"]) }
