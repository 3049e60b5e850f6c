// Finds the one docket that a loosely written citation names. Where there's doubt it refuses,
// because a wrong guess would be reported as some other case's history.
import ./bankruptcies
import ./clauses
import ./courts { Court }
import ./dockets { Docket }
import ./numbers { Garbled, Number }
import ./parts { Part }
import ./tokens

pub table Unreadable | message: Str {
  no_number          | "no docket number was found"
  garbled_number     | "the docket number is garbled, or is a range"
  partial_number     | "the docket number begins with something other than an office or a year"
  several_numbers    | "there's more than one docket number, so give each its own line"
  unread_case        | "the case's own number can't be read, and it may have left its MDL"
  no_court           | "no federal district court or court of appeals was found"
  several_courts     | "there's more than one court"
  doubtful_court     | "the court is in doubt, so give its name alone, in parentheses"
  bankruptcy         | "bankruptcy dockets can't be followed"
}

pub fn normalize(citation: Str) -> Docket fails Unreadable {
  if dockets.read(citation) is some(docket) { return docket }
  read_loosely(citation)
}

// Normalizing a citation twice gives the same court and docket as normalizing it once.
pub proof fn normalizing_twice_changes_nothing(citation: Str) {
  claim if normalize(citation) returns once { normalize(once.normal_form()) == once }

  if normalize(citation) returns once { dockets.normal_form_reads_back(once) }
}

fn read_loosely(citation: Str) -> Docket {
  all_tokens = tokens.split(citation)
  if bankruptcies.is_mentioned(all_tokens) { fail Unreadable.bankruptcy }

  line = parts.split(all_tokens) catch Garbled(_) { fail Unreadable.garbled_number }
  if line.has(:end_of_number) { fail Unreadable.partial_number }

  meant = number_meant(line)
  match meant {
    :mdl(serial) => :mdl(serial)
    :case(in_district, on_appeal) => {
      court = court_of(line, line.find(:number(meant)) else panic("it came from this line"))
      :case(court, if court.hears_appeals() { on_appeal } else { in_district })
    }
  }
}

fn number_meant(line: [Part]) -> Number {
  var mentioned = Set<Number>(), list_heads = Set<Number>()
  for at, part in line {
    :number(number) = part else continue
    mentioned.add(number)
    if line.get(at + 1) is some(:more_numbers) { list_heads.add(number) }
  }

  // A case is often cited along with the MDL that it belongs to, and then the case is what's meant.
  cases = mentioned.keys().filter(number => number is :case(_, _))
  meant = only(if cases.is_empty() { mentioned.keys() } else { cases })
  if list_heads.has(meant) { fail Unreadable.several_numbers }
  if meant is :mdl(_) and line.has(:unread_number) { fail Unreadable.unread_case }
  meant
}

fn only(candidates: [Number]) -> Number {
  if candidates.size > 1 { fail Unreadable.several_numbers }
  candidates.first() else fail Unreadable.no_number
}

// ## The court

// Returns the court of the number that's at `number_at`.
fn court_of(line: [Part], number_at: Int) -> Court {
  var found = Set<Court>(), has_doubt = false
  for (at, name) in clauses.courts_for(line, number_at) {
    found.add(name.court)
    match name.certainty {
      :certain => {}
      :shared => if is_qualified(line[..at], line[at + 1..]) { has_doubt = true }
      :contradicted => has_doubt = true
    }
  }

  if found.size > 1 { fail Unreadable.several_courts }
  [court] = found.keys() else fail Unreadable.no_court
  if has_doubt { fail Unreadable.doubtful_court }
  court
}

// Is true if words beside a name could say whose court it is, as in "La. App., 1st Cir.".
fn is_qualified(earlier: [Part], later: [Part]) -> Bool {
  // Nearly anything may come before a court's parentheses, such as "slip op." or "Inc.".
  var words_before = parts.last_words(earlier)
  if earlier.last() is some(:mark("(")) and not parts.has_word(words_before, court_words) {
    words_before = []
  }

  may_qualify(words_before) or may_qualify(parts.first_words(later))
}

const court_words: [Str] = ["court", "ct", "app", "appeal", "appeals"]

// These end a party's name, as in "Doe v. Roe, Inc., 6th Cir.".
const party_words: [Str] = ["inc", "llc", "ltd", "al"]

fn may_qualify(words: [Part]) -> Bool {
  not (words.is_empty() or parts.is_case_name(words) or parts.has_word(words, party_words))
}
