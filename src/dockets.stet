// A docket is a court and a number. Its normal form, such as "nysd 1:94-cv-1234", is what the
// report prints and what the lineage server is asked for.
import ./courts { Court }

// A case in one court, or a multidistrict litigation, which the MDL panel numbers for all courts.
pub type Docket = case(Court, CaseNumber) | mdl(Serial)

// A citation often leaves out the court's office, and sometimes the kind of case.
pub data CaseNumber { office: Office? = none, year: Year, kind: Kind? = none, serial: Serial }

pub type Office = Int where 0 <= it <= 99
pub type Year = Int where 0 <= it <= 99  // Docket numbers don't give the century.
pub type Serial = Int where it >= 0

// Civil, criminal, multidistrict, miscellaneous and magistrate cases.
pub type Kind = cv | cr | md | mc | mj

const panel_id = "jpml"

pub fn Docket.court_id(self) -> Str {
  match self {
    :case(court, _) => court.name
    :mdl(_) => panel_id
  }
}

pub fn Docket.number(self) -> Text {
  match self {
    :case(_, number) => "{number.before_dash()}-{number.after_dash()}"
    :mdl(serial) => "mdl-{serial}"
  }
}

fn CaseNumber.before_dash(self) -> Text {
  if @office is some(office) { "{office}:{@year.zero_pad(2)}" } else { @year.zero_pad(2) }
}

fn CaseNumber.after_dash(self) -> Text {
  if @kind is some(kind) { "{kind.name}-{@serial}" } else { "{@serial}" }
}

pub fn Docket.normal_form(self) -> Text { "{@court_id()} {@number()}" }

// Is true if this is `cited`, with any parts that the citation left out filled in.
pub fn Docket.completes(self, cited: Docket) -> Bool {
  match (self, cited) {
    (:case(court, full), :case(cited_court, short)) => court == cited_court
      and (full.year, full.serial) == (short.year, short.serial)
      and (short.office is none or short.office == full.office)
      and (short.kind is none or short.kind == full.kind)
    else => self == cited
  }
}

// The claims about chains rely on `completes`, so this says what it can't get wrong: a docket never
// stands for another case, and only a name that leaves something out has any other completion.
pub proof fn completing_keeps_the_case(full: Docket, cited: Docket) {
  claim cited.completes(cited)
  claim if full.completes(cited) and cited is :mdl(_) { full == cited }
  claim if full.completes(cited) and cited is :case(court, short) {
    full is :case(full_court, number)
      and full_court == court
      and number == CaseNumber {
        ..short,
        office: short.office else number.office,
        kind: short.kind else number.kind,
      }
  }
}

// Reads a docket that's in normal form, apart from any leading zeros.
pub fn read(text: Str) -> Docket? {
  (court_id, some(number)) = text.cut(' ') else return none
  (before_dash, some(after_dash)) = number.cut('-') else return none
  if court_id == panel_id and before_dash == "mdl" { return :mdl(try after_dash.parse_digits(10)) }

  court = try Court.from_name(court_id)
  (office, year) = try read_office_and_year(before_dash)
  (kind, serial) = try read_kind_and_serial(after_dash)
  :case(court, CaseNumber { office, year, kind, serial })
}

fn read_office_and_year(text: Str) -> (Office?, Year)? {
  (office, some(year)) = text.cut(':') else return (none, try Year.of(try text.parse_digits(10)))
  (try Office.of(try office.parse_digits(10)), try Year.of(try year.parse_digits(10)))
}

fn read_kind_and_serial(text: Str) -> (Kind?, Serial)? {
  (kind, some(serial)) = text.cut('-') else return (none, try text.parse_digits(10))
  (try Kind.from_name(kind), try serial.parse_digits(10))
}

pub proof fn normal_form_reads_back(docket: Docket) {
  claim read(docket.normal_form()) == docket

  match docket {
    :case(court, number) => {
      court_reads_back(court)
      year_reads_back(number)
      serial_reads_back(number)
    }
    :mdl(serial) => number_reads_back(serial, 0)
  }
}

proof fn court_reads_back(court: Court) {
  claim Court.from_name(court.name) == court
  claim not court.name.has(' ') by { cases court }
  claim court.name != panel_id

  if Court.from_name(court.name) is some(found) { court_ids_differ(found, court) }
}

proof fn court_ids_differ(a: Court, b: Court) {
  claim if a.name == b.name { a == b }
}

proof fn year_reads_back(number: CaseNumber) {
  claim read_office_and_year(number.before_dash()) == (number.office, number.year)
  claim not number.before_dash().has('-')

  number_reads_back(number.year, 2)
}

proof fn serial_reads_back(number: CaseNumber) {
  claim read_kind_and_serial(number.after_dash()) == (number.kind, number.serial)

  number_reads_back(number.serial, 0)
}
