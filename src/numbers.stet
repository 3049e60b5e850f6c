// Reads a docket number as briefs write it, such as "No. 94 Civ. 1234" or "MDL No. 875".
import ./dockets { CaseNumber, Kind, Office, Serial, Year }
import ./tokens { Cursor }

// A case's number is read for each sort of court. In a court of appeals, "C.A." stands for the
// court and not for "Civil Action", and the "-cv" of "03-5123-cv" is no part of the number.
pub type Number = case(in_district: CaseNumber, on_appeal: CaseNumber) | mdl(Serial)

// A number was found, but reading it would be a guess, as with "04-cv-12l4" from a scanned page.
pub data Garbled {}

// Each of these may have a noun after it, as in "Crim. Action", or may follow the number.
const kind_words: List<(Text, Kind)> = [
  ("civil", :cv),
  ("civ", :cv),
  ("criminal", :cr),
  ("crim", :cr),
  ("cr", :cr),
  ("miscellaneous", :mc),
  ("misc", :mc),
  ("magistrate", :mj),
]

// A longer spelling comes before any that it begins with.
const kind_spellings: List<(Text, Kind)> = with_nouns(kind_words) + [
  ("cv", :cv),
  ("ca", :cv),
  ("c", :cv),
  ("mdl", :md),
  ("md", :md),
  ("mbd", :mc),
  ("mc", :mc),
  ("mag", :mj),
  ("mj", :mj),
]

fn with_nouns(words: [(Text, Kind)]) -> List<(Text, Kind)> {
  var spellings = List<(Text, Kind)>()
  for (word, kind) in words {
    for noun in ["action", "act", "a", "case", ""] { spellings.push(("{word}{noun}", kind)) }
  }

  spellings
}

// Returns the number that begins at the cursor, and passes it. Pages and dates look like "94-12"
// too, so that's a number only after a label or a kind, or where `allows_bare` is true.
pub fn eat_number(edit cursor: Cursor, allows_bare: Bool) -> Number? {
  var mdl = cursor
  if not sees_mdl_case(cursor) and eat_mdl(edit mdl) is some(serial) {
    cursor = mdl
    return :mdl(serial)
  }

  var case = cursor
  number = try eat_case_number(edit case, allows_bare)
  cursor = case
  number
}

// Is true at "MDL No. 00-MD-1358", whose first digits are a year or an office, and not the panel's.
fn sees_mdl_case(cursor: Cursor) -> Bool {
  var head = cursor, case = cursor
  if not head.eat("mdl") { return false }
  _ = eat_label(edit head)
  head.eat_digits() is some(digits)
    and digits.size <= 2
    and eat_case_number(edit case, allows_bare: false) is not none
}

fn eat_mdl(edit cursor: Cursor) -> Serial? {
  if not cursor.eat("mdl") { return none }
  _ = eat_label(edit cursor)
  _ = cursor.eat("-")
  serial = try eat_serial(edit cursor)

  // In "Roe MDL 2004 WL 1234", the digits begin a citation of a database.
  is_year = cursor.sees_spelling("wl") or cursor.sees_spelling("usdistlexis")
  if is_year or sees_dash_and_digits(cursor) { none } else { serial }
}

fn eat_case_number(edit cursor: Cursor, allows_bare: Bool) -> Number? {
  start = cursor
  says_ca = cursor.sees_spelling("ca")

  is_name = not allows_bare and sees_end_of_name(cursor)
  var leading_kind = if is_name { none } else { eat_kind(edit cursor) }
  has_label = eat_label(edit cursor)
  if has_label { leading_kind = eat_kind(edit cursor) else leading_kind }
  if leading_kind is not none { _ = cursor.eat("-") }

  // "Case 1: " may number a list, and "School Dist. No. 1: " may end a name.
  allows_space = cursor.has_passed("no", start) and not start.sees(:word, -1)
  office = eat_office(edit cursor, allows_space)
  if office is not none and eat_kind(edit cursor) is some(kind) {  // "3:CV-94-12"
    leading_kind = kind
    _ = cursor.eat("-")
  }

  year = try year_of(try cursor.eat_digits())
  has_dash = cursor.eat("-")
  inner_kind = eat_kind(edit cursor)
  if inner_kind is not none {
    _ = cursor.eat("-")
  } else if not has_dash or not (has_label or leading_kind is not none or allows_bare) {
    return none
  }

  if not has_dash and sees_ordinal(cursor) { return none }  // "12 Misc. 2d 45" is a reporter.
  if inner_kind is none and sees_year_kind_and_serial(cursor) { fail Garbled {} }
  serial = try eat_serial(edit cursor)
  kind = inner_kind else leading_kind else trailing_kind(cursor)

  // In a criminal case this picks a defendant. Elsewhere it may be a range of cases, or a date.
  if sees_dash_and_digits(cursor) and kind != :cr { fail Garbled {} }
  number = CaseNumber { office, year, kind, serial }
  appeal_kind = if says_ca { inner_kind } else { inner_kind else leading_kind }
  :case(in_district: number, on_appeal: CaseNumber { ..number, kind: appeal_kind })
}

// Passes words such as "Case No.", and returns whether there were any.
pub fn eat_label(edit cursor: Cursor) -> Bool {
  has_noun = cursor.eat_any(["case", "docket", "leadcase", "masterdocket", "masterfile"])
  has_sign = cursor.eat_any(["no", "nos", "number", "#"])
  if has_noun or has_sign { _ = cursor.eat(":") }
  has_noun or has_sign
}

pub fn eat_kind(edit cursor: Cursor) -> Kind? {
  for (spelling, kind) in kind_spellings {
    if cursor.eat(spelling) { return kind }
  }

  none
}

// After another word, "C" or "MD" is more likely the end of a name, as in "Jones P.C. No. 94-12".
// So is the "M.D." of "Jones, M.D. No. 94-12".
fn sees_end_of_name(cursor: Cursor) -> Bool {
  token = cursor.peek() else return false
  is_short = token.text.size <= 2 and token.text.lower_ascii() is not "cv" | "cr"
  cursor.sees_spelling("mdno")
    or (cursor.sees(:word, -1) and (is_short or cursor.sees_spelling("mag")))
}

// Some courts put the kind last, as in "04-20123-CIV-MORENO".
fn trailing_kind(cursor: Cursor) -> Kind? {
  var rest = cursor
  is_judge = not rest.eat("-") and rest.sees_initials() and not rest.sees_spelling("civ")
  if is_judge { return none }
  if rest.eat("cv") { return :cv }
  for (word, kind) in kind_words {
    if not rest.eat(word) { continue }

    // "Magistrate Judge Roe" and "Misc. Order" say nothing about the kind.
    begins_phrase = rest.sees(:word) or rest.sees_mark("'")
    return if begins_phrase and kind is :mj | :mc { none } else { kind }
  }

  none
}

fn sees_ordinal(cursor: Cursor) -> Bool {
  cursor.sees_joined(:word, 1) and cursor.peek(1)?.text is some("d" | "th")
}

// Is true after the "10-" of "10-04-cv-12", which was therefore not a year.
fn sees_year_kind_and_serial(cursor: Cursor) -> Bool {
  var rest = cursor
  digits = rest.eat_digits() else return false
  _ = rest.eat("-")
  has_kind = eat_kind(edit rest) is not none
  _ = rest.eat("-")
  digits.size == 2 and has_kind and rest.sees(:digits)
}

// Passes the "1:" of "1:04-cv-12", or the "1-" of "1-04-cv-12".
fn eat_office(edit cursor: Cursor, allows_space: Bool) -> Office? {
  var rest = cursor
  digits = try rest.eat_digits()
  is_office = if rest.eat(":") {
    allows_space or rest.peek()?.is_joined == true
  } else {
    digits.size == 1 and rest.eat("-") and rest.sees_joined(:digits)
  }

  if not is_office { return none }
  office = try Office.of(try digits.parse_digits(10))
  cursor = rest
  office
}

fn year_of(digits: Str) -> Year? {
  if digits.size != 2 and not is_full_year(digits) { return none }
  (try digits.parse_digits(10)) % 100
}

pub fn is_full_year(digits: Str) -> Bool {
  digits.size == 4 and (digits.starts_with("19") or digits.starts_with("20"))
}

fn eat_serial(edit cursor: Cursor) -> Serial? {
  digits = try cursor.eat_digits()
  if sees_more_of_serial(cursor) { fail Garbled {} }
  digits.parse_digits(10) else fail Garbled {}
}

// Is true after the "12" of "12 34", "12,345", "12|4", "12l4" or "12O", each of which is a damaged
// serial.
fn sees_more_of_serial(cursor: Cursor) -> Bool {
  next = cursor.peek() else return false
  looks_like_digits = next.text.bytes.all(letter => "OoIl".has(letter))
  match next.class {
    // A year, or the "2d" of "2d Cir.", may follow a serial.
    :digits => not is_full_year(next.text) and not cursor.sees_joined(:word, 1)
    :word if not next.is_joined => looks_like_digits and cursor.sees_joined(:digits, 1)
    :word => looks_like_digits or cursor.sees_joined(:digits, 1) or sees_blot_and_digits(cursor)
    :mark =>
      (next.is_joined or next.text is not "*" | "#" | "¶" | "§") and sees_blot_and_digits(cursor)
  }
}

// Is true at a few stray characters that run into more digits. Those may instead pick a defendant,
// as in "12-3" or "12(3)", or be a year or the next docket.
fn sees_blot_and_digits(cursor: Cursor) -> Bool {
  var rest = cursor
  while rest.peek() is some(token) and token.class is not :digits {
    if token.text is "-" | "(" or token.text.char_count() > 1 { return false }
    rest.advance()
    if rest.peek()?.is_joined != true { return false }
  }

  digits = rest.eat_digits() else return false
  cursor.sees_mark("\u{fffd}") or not (is_full_year(digits) or sees_dash_and_digits(rest))
}

fn sees_dash_and_digits(cursor: Cursor) -> Bool {
  cursor.sees_mark("-") and cursor.sees_joined(:digits, 1)
}
