// Finds the one docket that a loosely written citation names. Where there's doubt it refuses,
// because a wrong guess would be reported as some other case's history.
import ./courts { Court }
import ./dockets { Docket }
import ./numbers { Garbled, Number }
import ./parts { Part }

pub table Unreadable | message: Str {
  no_number          | "no docket number was found"
  garbled_number     | "the docket number is garbled, or is a range"
  several_numbers    | "there's more than one docket number, so give each its own line"
  no_court           | "no federal district court or court of appeals was found"
  several_courts     | "there's more than one court"
  bankruptcy         | "bankruptcy dockets can't be followed"
}

pub fn normalize(citation: Str) -> Docket fails Unreadable {
  if dockets.read(citation) is some(docket) { return docket }
  read_loosely(citation)
}

// Normalizing a citation twice gives the same court and docket as normalizing it once.
pub proof fn normalizing_twice_changes_nothing(citation: Str) {
  claim if normalize(citation) returns once { normalize(once.normal_form()) == once }

  if normalize(citation) returns once { dockets.normal_form_reads_back(once) }
}

fn read_loosely(citation: Str) -> Docket {
  line = parts.split(citation) catch Garbled(_) { fail Unreadable.garbled_number }
  if line.has(:bankruptcy) { fail Unreadable.bankruptcy }

  meant = number_meant(line)
  match meant {
    :mdl(serial) => :mdl(serial)
    :case(in_district, on_appeal) => {
      court = court_of(line, line.find(:number(meant)) else panic("it came from this line"))
      :case(court, if court.hears_appeals() { on_appeal } else { in_district })
    }
  }
}

fn number_meant(line: [Part]) -> Number {
  var mentioned = Set<Number>(), list_heads = Set<Number>()
  for at, part in line {
    :number(number) = part else continue
    mentioned.add(number)
    if line.get(at + 1) is some(:more_numbers) { list_heads.add(number) }
  }

  // A case is often cited along with the MDL that it belongs to, and then the case is what's meant.
  cases = mentioned.keys().filter(number => number is :case(_, _))
  meant = only(if cases.is_empty() { mentioned.keys() } else { cases })
  if list_heads.has(meant) { fail Unreadable.several_numbers }
  meant
}

fn only(candidates: [Number]) -> Number {
  if candidates.size > 1 { fail Unreadable.several_numbers }
  candidates.first() else fail Unreadable.no_number
}

// Returns the court of the number that's at `number_at`.
fn court_of(line: [Part], number_at: Int) -> Court {
  var found = Set<Court>()
  for at, part in line {
    if part is :history and at > number_at { break }
    if part is :history { found = Set() }
    if part is :court(court) { found.add(court) }
  }

  if found.size > 1 { fail Unreadable.several_courts }
  [court] = found.keys() else fail Unreadable.no_court
  court
}
