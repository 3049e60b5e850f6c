// Finds the one docket that a loosely written citation names. Where there's doubt it refuses,
// because a wrong guess would be reported as some other case's history.
import ./courts { Court }
import ./dockets { Docket }
import ./numbers { Garbled, Number, eat_kind, eat_label, eat_number }
import ./tokens { Cursor }

pub table Unreadable | message: Str {
  no_number          | "no docket number was found"
  garbled_number     | "the docket number is garbled, or is a range"
  several_numbers    | "there's more than one docket number, so give each its own line"
  no_court           | "no federal district court or court of appeals was found"
  several_courts     | "there's more than one court"
  bankruptcy         | "bankruptcy dockets can't be followed"
}

pub fn normalize(citation: Str) -> Docket fails Unreadable {
  if dockets.read(citation) is some(docket) { return docket }
  mentions = find_mentions(citation) catch Garbled(_) { fail Unreadable.garbled_number }
  mentions.docket()
}

// Normalizing a citation twice gives the same court and docket as normalizing it once.
pub proof fn normalizing_twice_changes_nothing(citation: Str) {
  claim if normalize(citation) returns once { normalize(once.normal_form()) == once }

  if normalize(citation) returns once { dockets.normal_form_reads_back(once) }
}

// The different courts and numbers that a citation mentions.
type Mentions {
  courts: Set<Court> = Set(),
  numbers: Set<Number> = Set(),
  list_heads: Set<Number> = Set(),  // These begin a list, whose other numbers may not be readable.
}

fn Mentions.docket(self) -> Docket {
  // A case is often cited along with the MDL that it belongs to, and then the case is what's meant.
  cases = @numbers.keys().filter(number => number is :case(_, _))
  meant = only(if cases.is_empty() { @numbers.keys() } else { cases })
  if @list_heads.has(meant) { fail Unreadable.several_numbers }

  match meant {
    :mdl(serial) => :mdl(serial)
    :case(in_district, on_appeal) => {
      if @courts.size > 1 { fail Unreadable.several_courts }
      [court] = @courts.keys() else fail Unreadable.no_court
      :case(court, if court.hears_appeals() { on_appeal } else { in_district })
    }
  }
}

fn only(candidates: [Number]) -> Number {
  if candidates.size > 1 { fail Unreadable.several_numbers }
  candidates.first() else fail Unreadable.no_number
}

// After one of these words, "No. 12-3" isn't a docket.
const other_numbered_things: [Str] = [
  "ecf", "doc", "dkt", "order", "exhibit", "ex", "local", "rule",
]

// These words bring in another decision, as in "aff'd, 12 F.3d 4 (1st Cir.)". A court on one side
// of them isn't the court of a number on the other.
const history_words: [Str] = [
  "aff'd", "aff'g", "affirmed", "affirming", "rev'd", "rev'g", "reversed", "reversing", "vacated",
  "vacating", "modified", "modifying", "remanded", "remanding", "transferred", "transferring",
  "denied", "dismissed", "granted", "citing", "quoting",
]

// A bankruptcy court shares its district's name, but numbers its own cases.
const bankruptcy_words: [Str] = [
  "bankr", "bkrtcy", "bankruptcycourt", "bankruptcycase", "bankruptcyno", "advno", "advpro",
  "advproc", "adversaryno", "adversaryproceeding",
]

fn find_mentions(citation: Str) -> Mentions {
  all_tokens = tokens.split(citation)
  var cursor = Cursor.new(all_tokens), mentions = Mentions {}

  // A bare number may begin the citation, follow a court that begins it, or continue a list.
  var allows_bare = true
  var has_case = false, is_past_its_clause = false
  while cursor.peek() is not none {
    start = cursor
    if eat_number(edit cursor, allows_bare) is some(number) {
      mentions.numbers.add(number)
      if number is :case(_, _) { has_case = true }
      skip_judge(edit cursor)
      if cursor.has_passed("nos", start) and continues_list(cursor) {
        mentions.list_heads.add(number)
      }

      allows_bare = eat_separator(edit cursor)
    } else if eat_court(edit cursor, follows_number: not mentions.numbers.is_empty())
        is some(court) {
      if not is_past_its_clause { mentions.courts.add(court) }
      _ = eat_separator(edit cursor)
      allows_bare = start.is_at_start()
    } else if cursor.eat_any(bankruptcy_words) {
      fail Unreadable.bankruptcy
    } else if cursor.eat_any(history_words) {
      // An MDL's number needs no court, so it's a case's number that settles which clause counts.
      if has_case { is_past_its_clause = true } else { mentions.courts = Set() }
      allows_bare = false
    } else {
      if cursor.eat_any(other_numbered_things) {
        _ = eat_label(edit cursor)
      } else {
        cursor.advance()
      }

      allows_bare = false
    }
  }

  mentions
}

// Passes the "-JSR" of "04-cv-12-JSR" or the "(JSR)" of "04 Civ. 12 (JSR)".
fn skip_judge(edit cursor: Cursor) {
  loop {
    if cursor.sees_mark("-") and sees_initials(cursor, 1) {
      cursor.advance(2)
    } else if cursor.sees_mark("(") and sees_initials(cursor, 1) and cursor.sees_mark(")", 2) {
      cursor.advance(3)
    } else {
      return
    }
  }
}

fn sees_initials(cursor: Cursor, offset: Int) -> Bool {
  cursor.peek(offset) is some(token)
    and token.class is :word
    and token.text.size <= 3
    and token.text == token.text.upper_ascii()
}

fn eat_separator(edit cursor: Cursor) -> Bool {
  has_mark = cursor.eat_any([",", ";", ":", "/"])
  cursor.eat_any(["and", "&"]) or has_mark
}

// Is true after the first number of "Nos. 04-12, -13" or "Nos. 04-12 to 04-15".
fn continues_list(cursor: Cursor) -> Bool {
  var rest = cursor
  has_link = eat_separator(edit rest) or rest.eat_any(["to", "through"])
  _ = rest.eat("-")
  has_link and rest.sees(:digits)
}

// "District of the Northern Mariana Islands", or "D.N. Mar. I.", fits in this many tokens.
const max_court_tokens = 6

// Returns the court whose name begins at the cursor, and passes it. The name has to stand apart
// from other words, so "Med. Ctr." isn't `med`, and "Bankr. S.D.N.Y." isn't the district court.
fn eat_court(edit cursor: Cursor, follows_number: Bool) -> Court? {
  follows_judge = follows_number and cursor.sees_mark("-", -2)
  if cursor.sees(:word, -1) and not follows_judge { return none }

  var spelling = "", longest: (Court, Int)? = none
  for offset in 0..max_court_tokens {
    token = cursor.peek(offset) else break
    if token.class is :mark { break }
    if offset > 0 and token.class is :digits and not token.is_joined { break }  // "CA1 1:03-12"
    spelling.add(token.text)
    if courts.find(spelling) is some(court) { longest = (court, offset + 1) }
  }

  (court, size) = try longest
  if size == 1 and follows_number and sees_initials(cursor, 0) { return none }  // Judge DNH

  var rest = cursor
  rest.advance(size)
  if not may_follow_court(rest) { return none }
  cursor = rest
  court
}

const date_words: [Str] = [
  "filed", "jan", "january", "feb", "february", "mar", "march", "apr", "april", "may", "jun",
  "june", "jul", "july", "aug", "august", "sep", "sept", "september", "oct", "october", "nov",
  "november", "dec", "december",
]

fn may_follow_court(cursor: Cursor) -> Bool {
  var rest = cursor
  not rest.sees(:word)
    or rest.eat_any(date_words)
    or eat_label(edit rest)
    or eat_kind(edit rest) is not none
}
