// A line may cite several decisions. This finds the courts that go with one docket number.
import ./court_names { CourtName }
import ./parts { Part, first_words, has_word, is_case_name }

// Returns each court that's named for the number at `number_at`, and its place in the line.
pub fn courts_for(line: [Part], number_at: Int) -> List<(Int, CourtName)> {
  // A court in parentheses belongs to what's before it. So it goes with a later number only if no
  // words come between them, or if it begins the line.
  last_word = line[..number_at].find_last_where(part => part is :word(_)) else 0
  settled = line[..last_word].find_last_where(part => part is :mark(")")) else 0

  var found = List<(Int, CourtName)>(), is_enclosed = false
  for at in 0..clause_end(line, number_at) {
    if begins_history(line, at) { found.clear() }
    match line[at] {
      :mark("(") => is_enclosed = at > 0
      :mark(")") => is_enclosed = false
      :court(name) => if at > settled or not is_enclosed { found.push((at, name)) }
      else => {}
    }
  }

  found
}

// Returns where the line stops being about the number at `number_at`.
fn clause_end(line: [Part], number_at: Int) -> Int {
  has_case_name = is_case_name(line[..number_at])
  for at in number_at + 1..line.size {
    if begins_history(line, at)
        or (has_case_name and is_case_name(line[at..=at]))
        or (line[at] is :mark("(") and may_name_other_court(line[at + 1..])) {
      return at
    }
  }

  line.size
}

// These say where in a decision to look, or go on with a party's name.
const locator_words: [Str] = [
  "at", "slip", "op", "mem", "order", "p", "pp", "n", "nn", "et", "no", "unpublished", "dated",
]

// Is true where another decision is brought in. Besides the known words, that's any phrase in lower
// case, such as ", appeal docketed", since names and titles have capitals.
fn begins_history(line: [Part], at: Int) -> Bool {
  :word(word) = line[at] else return line[at] is :history
  line.get(at - 1) is some(:mark("," | ";") | :number(_) | :court(_))
    and not word.is_capitalized()
    and not has_word(line[at..=at], locator_words)
    and not is_case_name(first_words(line[at..]))
}

const note_words: [Str] = ["judge", "hon", "case", "docket"]

// Given what follows a "(", is true for the likes of "Cal. Super. Ct.)" or "Md. 2004)", and false
// for a note such as "Young, J.)" or "slip op.)".
fn may_name_other_court(later: [Part]) -> Bool {
  end = later.find_where(part => part is :mark("(" | ")") | :court(_)) else later.size
  inside = later[..end]
  is_note = has_word(inside, note_words) or is_case_name(inside) or is_dotted_initials(inside)
  if is_note and later.get(end) is not some(:mark("(")) { return false }

  inside.any(part => part is :word(word) and word.is_capitalized())
    and (inside.has(:digits) or first_words(inside).size > 1)
}

// Older citations write a judge as "(J.S.R.)".
fn is_dotted_initials(inside: [Part]) -> Bool {
  inside.size == 3 and inside.all(part => part is :word(word) and word.text.size == 1)
}
