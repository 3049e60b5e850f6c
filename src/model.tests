// A small world of cases, and a slow, plain model of the report on it. The model is written from
// SPEC.md and NOTES.md, and calls none of the program's code.
import json

// With so few cases and years, cycles, returns and ties are common.
pub type Case = Int where 0 <= it <= 4
pub type Year = Int where 1995 <= it <= 1997

// Records may name this case, but the server doesn't know it.
pub const unknown_case = 4

pub type Kind = transfer | remand | consolidation

// A consolidation takes `from` and `others` to its lead, `to`. The other kinds only take `from`.
pub data Event { kind: Kind, year: Year, from: Case, others: [Case; 2], to: Case }

pub type Line = full(Case) | loose(Case) | blank | no_citation

pub fn full_name(case: Case) -> Text { "mad 1:90-cv-{case}" }

pub fn short_name(case: Case) -> Text { "mad 90-{case}" }

pub fn Line.text(self) -> Text {
  match self {
    :full(case) => full_name(case)
    :loose(case) => "Doe v. Roe, No. 90-{case} (D. Mass.)"
    :blank => " "
    :no_citation => "Id."
  }
}

fn Event.sources(self) -> List<Case> {
  if @kind is :consolidation { [@from, @others[0], @others[1]] } else { [@from] }
}

fn Event.takes_away(self, case: Case) -> Bool {
  is_lead = @kind is :consolidation and @to == case
  @sources().has(case) and not is_lead
}

// ## The server

pub fn reply_for(case: Case, events: [Event]) -> Text {
  records = events.filter(event => event.to == case or event.sources().has(case)).map(record_for)
  "\{\"docket\": \"{full_name(case)}\", \"records\": [{records.join(",")}]\}"
}

fn record_for(event: Event) -> Text {
  record = json.object().put("type", event.kind.name).put("date", "{event.year}-01-02")
  if event.kind is :consolidation {
    record.put("lead", full_name(event.to)).put("members", event.sources().map(full_name)).finish()
  } else {
    record.put("from", full_name(event.from)).put("to", full_name(event.to)).finish()
  }
}

// ## The report

// Returns what's printed, and the exit code.
pub fn report_for(lines: [Line], events: [Event]) -> (Text, Int) {
  var report = "", verdicts = List<Text>()
  for index, line in lines {
    body: List<Text> = match line {
      :full(case) => walk(case, full_name(case), events)
      :loose(case) => walk(case, short_name(case), events)
      :blank => continue
      :no_citation => ["unresolved: no docket number was found"]
    }

    report.add("line {index + 1}: {line.text()}\n  {body.join("\n  ")}\n\n")
    verdicts.push(body[body.size - 1].cut(':').0)
  }

  words: [Str] = ["current", "cyclic", "unresolved"]
  counts = words.map(word => "{verdicts.count(verdict => verdict == word)} {word}")
  report.add("{verdicts.size} citation{if verdicts.size == 1 { "" } else { "s" }}: ")
  report.add("{counts.join(", ")}\n")
  (report, if verdicts.all(verdict => verdict == "current") { 0 } else { 1 })
}

fn walk(start: Case, cited_as: Str, events: [Event]) -> List<Text> {
  if start == unknown_case { return ["unresolved: the server doesn't know {cited_as}"] }

  var body = List<Text>(), visited = List<Case>(), at = start
  loop {
    name = full_name(at)
    if at == unknown_case { return body + ["unresolved: the server doesn't know {name}"] }
    if visited.has(at) { return body + ["cyclic: returns to {name}"] }
    visited.push(at)

    exits = events.filter(event => event.takes_away(at))
    latest = exits.filter(exit => exits.all(other => other.year <= exit.year))
    exit = latest.first() else return body + [name, "current: {name}"]
    date = "{exit.year}-01-02"
    if latest.any(other => other.to != exit.to) {
      return body + [name, "unresolved: its records show moves to different dockets on {date}"]
    }

    body.push("{name} ({past_tense(exit.kind)} {date})")
    at = exit.to
  }
}

table past_tense(kind: Kind) -> Str {
  :transfer      => "transferred"
  :remand        => "remanded"
  :consolidation => "consolidated"
}
