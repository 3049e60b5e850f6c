import ./dockets { Docket }

// Returns the normal form of the number that `text` begins with, or "" if there's none.
fn number_in(text: Str, allows_bare: Bool = false) -> Text {
  all_tokens = tokens.split(text)
  var cursor = Cursor.new(all_tokens)
  match eat_number(edit cursor, allows_bare) {
    some(:case(number, _)) => Docket.case(:nysd, number).number()
    some(:mdl(serial)) => Docket.mdl(serial).number()
    none => ""
  }
}

test "the kind may come before, inside or after the number" {
  expect number_in(each("94-cv-1234", "94 Civ. 1234", "94CV01234", "94 C 1234", "1994-CV-1234"))
    == "94-cv-1234"
  expect number_in(each("Civ. A. No. 94-1234", "Civil Action No. 94-1234", "C.A. No. 94-1234"))
    == "94-cv-1234"
  expect number_in(each("CV 94-1234", "No. C-94-1234", "Case No. 94-1234-CIV-MORENO"))
    == "94-cv-1234"
  expect number_in(each("Crim. No. 94-12", "94 Cr. 12", "94-cr-00012-3")) == "94-cr-12"
}

test "each spelling of a kind is read as that kind" {
  civil = each("Civil", "Civil Case", "Civ. Action", "Civ. Act.")
  expect number_in("{civil} No. 94-12") == "94-cv-12"
}

test "a case of another kind isn't taken for a civil one" {
  (written, read) = each(
    ("Criminal No. 94-12", "94-cr-12"),
    ("Criminal Action No. 94-12", "94-cr-12"),
    ("Criminal Case No. 94-12", "94-cr-12"),
    ("Crim. A. No. 94-12", "94-cr-12"),
    ("No. 94-12-CR-MORENO", "94-cr-12"),
    ("No. 94-12-CRIM", "94-cr-12"),
    ("94 MDL 12", "94-md-12"),
    ("94 Misc. 12", "94-mc-12"),
    ("94-mc-12", "94-mc-12"),
    ("94-mj-12", "94-mj-12"),
  )
  expect number_in(written) == read
}

expect number_in("No. 94-12-CV") == "94-cv-12"

test "a judge or a filing after the number isn't its kind" {
  tail = each(
    " CR",
    "-MC",
    " Magistrate Judge Roe",
    " - Magistrate Roe",
    " Magistrate's Report",
    " Misc. Order",
  )
  expect number_in("No. 94-12{tail}") == "94-12"
}

test "an office is kept, and a judge's initials aren't" {
  expect number_in(each("2:04-cv-00012-JSR", "2:04cv12JSR", "No. 2-04-CV-12", "Civ. No. 2:04-12"))
    == "2:04-cv-12"
}

expect number_in(each("MDL No. 875", "MDL-875", "M.D.L. Docket No. 875", "MDL 0875")) == "mdl-875"
expect number_in(each("3:CV-94-12", "No. 3:CV94-12")) == "3:94-cv-12"
expect number_in("2:01-md-00875") == "2:01-md-875"

test "a bare number needs a label, or a place where only a docket can be" {
  expect number_in("47-48") == ""
  expect number_in("47-48", allows_bare: true) == "47-48"
  expect number_in(each("No. 47-48", "Number 47-48", "#47-48", "Docket: 47-48")) == "47-48"
}

expect number_in(
  each("No. 104-67", "No. 1234-56", "No. 199-56", "No. 5", "Civ. P. 12", "No. H-01-3624", "04-cv-")
) == ""

test "a damaged serial isn't cut short" {
  serial = each("12l4", "123O", "12 34", "12.34", "12,345", "12\u{fffd}34", "12-14", "12|4-JSR")
  expect number_in("04-cv-{serial}") fails Garbled {}
  expect number_in("04-cv-99999999999999999999") fails Garbled {}
  expect number_in("04-cv-12{each(" 2004", ",2004", ", 123 F.3d", " 2d Cir.")}") == "04-cv-12"
}
