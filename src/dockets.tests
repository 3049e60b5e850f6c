test "the normal form has just the parts that are known" {
  full = CaseNumber { office: 1, year: 4, kind: :cv, serial: 1234 }
  expect Docket.case(:nysd, full).normal_form() == "nysd 1:04-cv-1234"
  expect Docket.case(:nysd, CaseNumber { ..full, office: none }).normal_form() == "nysd 04-cv-1234"
  expect Docket.case(:ca2, CaseNumber { year: 3, serial: 5123 }).normal_form() == "ca2 03-5123"
  expect Docket.mdl(875).normal_form() == "jpml mdl-875"
}

expect read("nysd 1:04-cv-01234")?.normal_form() == "nysd 1:04-cv-1234"

test "anything else isn't a docket" {
  expect read(each("", "nysd", "nysd 1234", "nysd 04-xx-1", "nysd 04-cv-1-JSR")) is none
  expect read(each("nyc 04-1", "nysd mdl-875", "jpml 04-1", "nysd 2004-1", "nysd 04--1")) is none
}

fn completes(full: Str, cited: Str) -> Bool {
  (some(a), some(b)) = (read(full), read(cited)) else panic("both are dockets")
  a.completes(b)
}

test "a docket completes only a citation that agrees with it" {
  full = "nysd 1:04-cv-12"
  expect completes(full, each(full, "nysd 04-cv-12", "nysd 1:04-12", "nysd 04-12"))
  expect not completes(full, each("nyed 04-12", "nysd 2:04-12", "nysd 05-12", "nysd 04-cr-12"))
  expect not completes(full, each("nysd 04-13", "jpml mdl-12"))
  expect not completes("nysd 04-12", full)
}
