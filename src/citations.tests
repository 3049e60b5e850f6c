fn normal(citation: Str) -> Text { normalize(citation).normal_form() }

test "the court may come before or after the number" {
  citation = each(
    "S.D.N.Y. 94-cv-1234",
    "SDNY, 94 Civ. 1234",
    "NYSD 94CV01234",
    "94-cv-1234 S.D.N.Y.",
    "94-cv-1234-JSR-HBP SDNY",
    "No. 94 Civ. 1234 (JSR) (S.D.N.Y. Mar. 3, 1995)",
    "Southern District of New York Civil Action No. 94-1234",
    "Smith v. Jones, No. 94 Civ. 1234, 1995 WL 123456, at *11-12 (S.D.N.Y. filed May 1, 1994).",
    "  nysd  94\u{2013}cv\u{2013}1234\r",
  )
  expect normal(citation) == "nysd 94-cv-1234"
}

expect normal("Doe v. Roe, No. 03-5123-cv (2d Cir. 2004)") == "ca2 03-5123"
expect normal(each("C.A. No. 03-5123 (10th Cir.)", "CA10 03-5123")) == "ca10 03-5123"
expect normal("CA1 0:03-12") == "ca1 0:03-12"
expect normal(each("MDL 875", "In re Asbestos, MDL No. 875 (E.D. Pa.)")) == "jpml mdl-875"
expect normal("In re Asbestos, MDL No. 875, No. 2:91-cv-12 (E.D. Pa.)") == "paed 2:91-cv-12"

test "a district court's number isn't turned into an appeal's" {
  expect normal("{each("No. 04-cv-12", "Civ. No. 04-12")} (2d Cir. 2005)") == "ca2 04-cv-12"
}

test "the end of a name isn't a kind of case" {
  expect normal("D.S.C. 04-12") == "scd 04-12"
  expect normal("D. Md. No. 04-12") == "mdd 04-12"
  expect normal("Doe v. Roe, P.C. No. 04-12 (D. Md.)") == "mdd 04-12"
  expect normal("Doe v. Roe MD No. 04-12 (D. Md.)") == "mdd 04-12"
}

test "a citation keeps the kind that it gives, and gets no other" {
  expect normal(
    "United States v. Roe{each(", Crim. Action", ", Cr. A.", " Cr.")} No. 04-12 (D. Mass.)"
  ) == "mad 04-cr-12"
  expect normal("Doe v. Roe, M.D. No. 04-12 (D. Mass.)") == "mad 04-12"
}

test "a party or a judge isn't a court" {
  expect normal("Med. Ctr. v. Mad Dog, No. 04-12 (DNH) (N.D.N.Y.)") == "nynd 04-12"
  expect normal("Doe v. Tri-State Med, No. 04-12 (D. Mass.)") == "mad 04-12"
  expect normalize("04-cv-12{each("-DNH", " (DNH)", " DNH")}") fails :no_court
  expect normal("04-cv-12 (D.N.H.)") == "nhd 04-cv-12"
}

test "a bankruptcy or state court isn't taken for a federal one of a similar name" {
  expect normalize("No. 04-12 (Cal. Super. Ct. 2004)") fails :no_court
  expect normalize("No. 04-12 ({each("B.A.P. 9th Cir.", "9th Cir. BAP")} 2004)") fails :bankruptcy
  court = each("Bankr. S.D.N.Y.", "Bankruptcy Court for the Southern District of New York")
  expect normalize("No. 04-12 ({court} 2004)") fails :bankruptcy
}

test "a state's circuit or a party's name isn't taken for a federal court" {
  citation = each(
    "No. 04-12 (La. Ct. App., 1st Cir. 2005)",
    "No. 04-12 (9th Cir., B.A.P. 2005)",
    "Superior Court, District of Columbia, No. 04-12",
    "U.S. Court of Appeals, District of Columbia, No. 04-12",
    "Mad, Inc. v. Roe, No. 04-12",
    "Doe v. Roe, D.M.D., No. 04-12",
  )
  expect normalize(citation) fails _
}

const bankruptcy_labels: [Str] = [
  "Bankruptcy",
  "Bankruptcy Case",
  "Bkrtcy.",
  "Adversary",
  "Adversary Proceeding",
  "Adv. Pro.",
  "Adv. Proc.",
]

test "a bankruptcy's number isn't taken for the district court's" {
  expect normalize("{each("Adv.", "Bankr. Case")} No. 04-12 (D. Del.)") fails :bankruptcy
  expect normalize("{each(bankruptcy_labels)} No. 04-12 (D. Del.)") fails :bankruptcy
  expect normalize("No. 04-12 (U.S. Bankruptcy Court, D. Del.)") fails :bankruptcy
}

test "pages, dates and filings aren't dockets" {
  expect normalize("Doe v. Roe, 123 F. Supp. 45, 47-48 (S.D.N.Y. 1999-2000)") fails :no_number
  expect normal("No. 04-cv-12, ECF No. 15-3 (D. Mass. 03-04-2004)") == "mad 04-cv-12"
}

test "the number of a filing or a rule isn't a docket" {
  thing = each("ECF", "Doc.", "Dkt.", "Order", "Exhibit", "Ex.", "Local", "Rule")
  expect normalize("{thing} No. 15-3 (D. Mass.)") fails :no_number
}

test "a bankruptcy, a law or a year isn't taken for a district court's docket or an MDL" {
  citation = each(
    "Bk. No. 04-12 (D. Del.)",
    "No. 04-12-BKC-AJC (S.D. Fla.)",
    "BAP No. 04-12 (9th Cir.)",
    "Pub. L. No. 98-353, 9 F. Supp. 2d 8 (D. Mass.)",
    "In re Roe, 9 F. Supp. 2d 8 (J.P.M.D.L. 1991)",
    "In re Roe MDL 2004 WL 1234 (E.D. Pa.)",
  )
  expect normalize(citation) fails _
}

test "a bare number is read only where a docket belongs" {
  expect normal(each("04-12 (D. Mass.)", "D. Mass., 04-12", "D. Mass.: 04-12")) == "mad 04-12"
  expect normalize("9 F. Supp. 2d 8 (D. Mass.){each(",", ", aff'd")} 47-48") fails :no_number
}

const months: [Str] = [
  "Jan.", "January", "Feb.", "February", "Mar.", "March", "Apr.", "April", "May", "Jun.", "June",
  "Jul.", "July", "Aug.", "August", "Sep.", "Sept.", "September", "Oct.", "October", "Nov.",
  "November", "Dec.", "December",
]

expect normal("No. 04-12 (D. Mass. {each(months)} 3, 2004)") == "mad 04-12"

test "a number doesn't take its court from another decision" {
  expect normal("No. 04-12 (D. Mass.), aff\u{2019}d, 12 F.3d 4 (1st Cir.)") == "mad 04-12"
  expect normal("9 F. Supp. 2d 8 (D. Mass.), rev'd, No. 05-99 (1st Cir.)") == "ca1 05-99"
  expect normalize("No. 04-12, aff'd, 12 F.3d 4 (1st Cir.)") fails :no_court
}

test "a number doesn't take the court of an appeal, an MDL or another case on its line" {
  citation = each(
    "No. 04-12, consolidated into MDL No. 875 (E.D. Pa.)",
    "9 F. Supp. 2d 8 (D. Mass. 2004), appeal docketed, No. 05-99",
    "9 F.3d 4 (1st Cir. 2004), petition for cert. filed (U.S. Jan. 3, 2005) (No. 05-99)",
    "No. 04-12 (Cal. Super. Ct.), removed, 9 F. Supp. 2d 8 (N.D. Cal.)",
    "Doe v. Roe, No. 04-12 (Fed. Cl. 2004); Poe v. Coe, 9 F.3d 4 (Fed. Cir. 2005)",
    "No. 04-12, aff\u{fffd}d, 9 F.3d 4 (1st Cir.)",
  )
  expect normalize(citation) fails :no_court
}

// These are written out, so that a word which is dropped from `history_words` is noticed.
const words_between_decisions: [Str] = [
  "aff'd", "aff'g", "affirmed", "affirming", "rev'd", "rev'g", "reversed", "reversing", "vacated",
  "vacating", "modified", "modifying", "remanded", "remanding", "transferred", "transferring",
  "cert. denied", "appeal dismissed", "reh'g granted", "citing", "quoting", "Remanded", "Removed",
  "Overruled", "Cert. Filed", "Appeal Docketed", "Appeal Filed", "Consolidated into",
  "Consolidated with",
]

test "no word of a case's history lets a court across, in either direction" {
  word = each(words_between_decisions)
  expect normal("No. 04-12 (D. Mass.), {word}, 9 F.3d 4 (1st Cir.)") == "mad 04-12"
  expect normal("9 F. Supp. 2d 8 (D. Mass.), {word}, No. 05-99 (1st Cir.)") == "ca1 05-99"
  expect normalize("No. 04-12, {word}, 9 F. Supp. 2d 8 (E.D. Pa.)") fails :no_court
  expect normalize("9 F. Supp. 2d 8 (D. Mass.), {word}, No. 05-99") fails :no_court
}

test "a case doesn't take its court from the MDL that it came from or went to" {
  word = each(words_between_decisions)
  expect normal("MDL No. 875 (E.D. Pa.), {word}, No. 04-12 (D. Mass.)") == "mad 04-12"
  expect normal("No. 04-12 (D. Mass.), {word}, MDL No. 875 (E.D. Pa.)") == "mad 04-12"
  expect normalize("MDL No. 875 (E.D. Pa.), {word}, No. 04-12") fails :no_court
  expect normalize("No. 04-12, {word}, MDL No. 875 (E.D. Pa.)") fails :no_court
}

test "a citation of two dockets is refused" {
  expect normalize(
    "Nos. 04-12{each(", ", " & ", ", and ", " (JSR), ")}04-13 (D. Mass.)"
  ) fails :several_numbers
  expect normalize("No. 04-12 (D. Mass.), aff'd, No. 05-99 (1st Cir.)") fails :several_numbers
  expect normalize(
    "No. 04-12{each(", ", "; ", "/", " and ", " & ")}04-13 (D. Mass.)"
  ) fails :several_numbers
  expect normalize("D.R.I. No. 04-12 (D. Mass.)") fails :several_courts
  expect normalize("No. 04-cv-12l4 (D. Mass.)") fails :garbled_number
}

test "a piece of a number isn't taken for the whole" {
  expect normalize(
    "No. {each("H-01-cv-3624", "l:04-cv-12", "10-04-cv-12", "04-cv-12|4")} (S.D. Tex.)"
  ) fails _
  expect normal("No. 1: 04-cv-12 (D. Mass.)") == "mad 1:04-cv-12"
  expect normal("MDL No. 00-MD-1358 (S.D.N.Y.)") == "nysd 00-md-1358"
}

test "a footnote's mark isn't a digit of the number" {
  expect normal("No. 04-cv-123\u{b2} (D. Mass.)") == "mad 04-cv-123"
}

test "a list whose later numbers are cut short isn't taken for its first docket" {
  list = each(
    "Nos. 04-12, -13",
    "Civ. A. Nos. 04-cv-12 (JSR), 13",
    "Nos. 04-12 & 13",
    "Nos. 04-12 to 04-15",
    "Nos. 04-12 through -15",
    "MDL Nos. 875, 876",
  )
  expect normalize("{list} (D. Mass.)") fails :several_numbers
}

test "a second docket isn't dropped" {
  numbers = each(
    "Nos. 04-20123-CIV-MORENO, 04-20124-CIV-MORENO",
    "Nos. 04-12 (Lead), 04-13 (Con)",
    "94 Civ. 1234 & 1235",
    "No. 04-12 c/w 04-13",
  )
  expect normalize("S.D. Fla. {numbers}") fails :several_numbers
}

test "an MDL isn't followed in place of a case whose number can't be read" {
  expect normalize("MDL No. 875, {each("No. H-01-3624", "Civ. A. No. 1234")} (S.D. Tex.)") fails _
}

test "a list of other things doesn't hide the one docket" {
  expect normal("No. 04-12, {each("13 F.3d 4", "ECF Nos. 3, 4", "MDL Nos. 875, 876")} (D. Mass.)")
    == "mad 04-12"
  expect normal("Nos. 04-12, MDL 875 (D. Mass.)") == "mad 04-12"
}

test "every court is found in a citation" {
  for court in Court.all {
    for name in [court.abbreviation, court.title] {
      expect normal("Doe v. Roe, No. 04-12 ({name} Mar. 3, 2004)") == "{court.name} 04-12"
      expect normal("{name} 04-12") == "{court.name} 04-12"
    }
  }
}

test "a normal form means the same when it's read loosely" (docket: Docket) {
  expect read_loosely(docket.normal_form()) == docket
}

table Piece | text: Str {
  court     | "S.D.N.Y."
  circuit   | "2d Cir."
  label     | "No. "
  kind      | "cv"
  mdl       | "MDL"
  office    | "1:"
  year      | "04"
  serial    | "0012"
  dash      | "-"
  space     | " "
  open      | "("
  close     | ")"
}

test "any jumble is refused, or is the same when it's normalized again" (
  pieces: List<Piece>,
  tail: Text,
) {
  once = normal(pieces.map(piece => piece.text).join("") + tail) catch _ { return }
  expect normal(once) == once
}
