// These tests build citations whose right reading is known from how they were built. Many use
// made-up words, so that no list of known words could pass them.
import unicode
import ./citations
import ./courts { Court }

// Returns the docket that a citation is read as, or none if it's refused.
fn reading(citation: Str) -> Text? {
  citations.normalize(citation).normal_form() catch _ { none }
}

type Letter = u8 where 'a' <= it <= 'z'

data MadeUp { letters: List<Letter> }

MadeUp is Shown {
  fn text(self) -> Text { "Zq{@letters.map(letter => "{Char(letter)}").join("")}" }
}

// ## What has to be read

// Refusing everything would pass most of the tests below, but not this one.
test "ordinary citations are read" {
  (citation, docket) = each(
    ("United States Court of Appeals, First Circuit, No. 04-12", "ca1 04-12"),
    ("U.S. District Court, District of Columbia, No. 04-12", "dcd 04-12"),
    ("No. 04-12 (U.S. Dist. Ct., D. Mass. 2004)", "mad 04-12"),
    ("Doe v. Superior Court, No. 04-12 (9th Cir. 2004)", "ca9 04-12"),
    ("Doe v. Superior Court (9th Cir., Jan. 3, 2004, No. 04-12)", "ca9 04-12"),
    ("Doe v. Roe, Inc. (9th Cir. Jan. 3, 2004) No. 04-12", "ca9 04-12"),
    ("No. 04-12, 2004 U.S. App. LEXIS 123, at *2 n.3 (9th Cir. 2004) (per curiam)", "ca9 04-12"),
    ("No. 04-12, slip op. (9th Cir., decided Jan. 3, 2004) (en banc)", "ca9 04-12"),
    ("Doe v. Roe, 9th Cir., No. 04-12", "ca9 04-12"),
    ("Doe v. Roe, Inc., 6th Cir. No. 04-12", "ca6 04-12"),
    ("No. 04-12, 2004 WL 1 (10th Cir. (Kan.) Jan. 3, 2004)", "ca10 04-12"),
    ("No. 04-12, 2004 WL 1 (2d Cir.(N.Y.))", "ca2 04-12"),
    ("No. 04-12, dated Jan. 3, 2004 (D. Mass.)", "mad 04-12"),
    ("9th Cir., In re Roe, No. 04-12", "ca9 04-12"),
    ("No. 04-12-ag, 2d Cir.", "ca2 04-12"),
    ("Brief at 3, Doe v. Roe, 12 F.3d 3 (2d Cir. 2005) (No. 04-12), 2004 WL 1234", "ca2 04-12"),
    ("(S.D.N.Y.) Doe v. Roe, No. 04-12", "nysd 04-12"),
    ("Doe v. Roe, N.D. Ill., Eastern Division, No. 04-12", "ilnd 04-12"),
    ("Doe v. Roe (N.D. Ill., Eastern Division), Master File No. 04-12", "ilnd 04-12"),
    ("Doe v. City of Austin, Tex., No. 04-12 (W.D. Tex.)", "txwd 04-12"),
    ("No. CV 04-12 ABC (AJWx), 2004 WL 12 (C.D. Cal.)", "cacd 04-cv-12"),
    ("No. 04-12 (Young, J.) (Lead Case) (ECF No. 3) (D. Mass.)", "mad 04-12"),
    ("No. 04-12 (Judge Young) (slip op.) (filed Jan. 3, 2004) (D. Mass.)", "mad 04-12"),
    ("No. 04 Civ. 12 (J.S.R.) (S.D.N.Y.)", "nysd 04-cv-12"),
    ("sdny, doe v. roe, no. 04-12", "nysd 04-12"),
    ("No. S1 04 Cr. 12 (S.D.N.Y.)", "nysd 04-cr-12"),
    ("04-cv-12 (Doe v. Roe) SDNY", "nysd 04-cv-12"),
    ("04-cv-12; Doe v. Roe; SDNY", "nysd 04-cv-12"),
    ("SDNY-04-cv-12", "nysd 04-cv-12"),
    ("12. 04 Civ. 12 (S.D.N.Y.)", "nysd 04-cv-12"),
    ("Doe v. IBM: 04-cv-12 (S.D.N.Y.)", "nysd 04-cv-12"),
    ("Doe v. School Dist. No. 1, 04-cv-12 (D. Colo.)", "cod 04-cv-12"),
    ("No. 04-12, Docket No. 15, slip op. 12-13 (D. Mass.)", "mad 04-12"),
    ("No. 04-12, 123 F. Supp. 45, 47-48 (D. Mass.)", "mad 04-12"),
    ("No. 04-12 *3 (D. Mass.)", "mad 04-12"),
    ("04-cv-12,SDNY,3", "nysd 04-cv-12"),
    ("No. 04-12, 3/4/04 (D. Mass.)", "mad 04-12"),
    ("Doe v. Roe, Trustee in Bankruptcy, No. 04-12 (D. Mass.)", "mad 04-12"),
    ("Doe v. Adv. Micro Devices, No. 04-12 (D. Mass.)", "mad 04-12"),
    ("In re Asbestos (No. VI), No. MDL-875, Pretrial Order No. 6 (E.D. Pa.)", "jpml mdl-875"),
    ("In re Flight No. 007 (No. 2), MDL Docket No. 565 (D.D.C.)", "jpml mdl-565"),
    ("In re Drywall, MDL No. 2047, 09-cv-12 (E.D. La.)", "laed 09-cv-12"),
    ("MDL No. 875 (E.D. Pa.), No. 2:91-cv-12", "paed 2:91-cv-12"),
  )
  expect reading(citation) == docket
}

// ## The court

// The states have numbered circuits too, and the District of Columbia has courts of its own.
fn shared_names() -> List<Text> {
  circuits = Court.all.filter(court => court.hears_appeals())
  circuits.flat_map(court => ["{court.abbreviation}", "{court.title}"]) + ["District of Columbia"]
}

test "a name that other courts share isn't federal once any word qualifies it" (word: MadeUp) {
  for name in shared_names() {
    for mark in [" ", ", ", " - ", ": ", "/"] {
      for court in ["{word}{mark}{name}", "{name}{mark}{word}", "{name} ({word})"] {
        expect reading("Doe v. Roe, No. 04-12 ({court} 2004)") is none
        expect reading("Doe v. Roe, No. 04-12, {court}") is none
        expect reading("{court}, No. 04-12") is none
      }
    }

    expect reading("No. 04-12, {word} Ct. App. ({name})") is none
  }
}

test "a federal court's own title leads to a court of that sort, and never to the other" {
  for court in Court.all {
    for link in [", ", " for the "] {
      in_district = reading("United States District Court{link}{court.title}, No. 04-12")
      on_appeal = reading("U.S. Court of Appeals{link}{court.title}, No. 04-12")
      expect (in_district == "{court.name} 04-12") == not court.hears_appeals()
      expect (on_appeal == "{court.name} 04-12") == court.hears_appeals()
    }
  }
}

test "no party's short name or degree is a court" {
  ids = Court.all.filter(court => not court.hears_appeals()).map(court => "{court.name}")
  words = ids.filter(id => id.size == 3).map(id => id[..1].upper_ascii() + id[1..])
  names = words + ["D.M.D.", "M.Ed.", "D.Sc."]
  for name in names {
    for parties in ["{name}, Inc. v. Roe", "Doe v. Roe, {name}"] {
      expect reading("{parties}, No. 04-12") is none
      expect reading("{parties}, No. 04-12 (S.D.N.Y.)") == "nysd 04-12"
    }
  }
}

test "a court stays with its own decision, whatever brings in the next one" (word: MadeUp) {
  signal = "{word}".lower_ascii()
  for link in [", {signal}, ", ", {signal} by ", "; {signal} ", "; {word} v. Poe, "] {
    for other in ["9 F.3d 4 (1st Cir. 2005)", "MDL No. 875 (E.D. Pa.)"] {
      expect reading("Doe v. Roe, No. 04-12{link}{other}") is none
      expect reading("Doe v. Roe, {other}{link}No. 04-12") is none
      expect reading("Doe v. Roe, No. 04-12 (D. Mass.){link}{other}") == "mad 04-12"
      expect reading("Doe v. Roe, {other}{link}No. 04-12 (D. Mass.)") == "mad 04-12"
    }
  }
}

test "a number that has a court of another sort never gets a federal one" (word: MadeUp) {
  for court in ["{word} 2004", "{word}, 2004", "{word}. Ct.", "{word} Jan. 3, 2004", "U.S."] {
    expect reading("No. 04-12 ({court}), 9 F.3d 4 (1st Cir.)") is none
    expect reading("No. 04-12 ({court}) (N.D. Cal.)") is none
    expect reading("9 F.3d 4 (1st Cir.) ({court}) (No. 04-12)") is none
  }
}

// ## The number

type Digit = Int where 1 <= it <= 9

const number_forms: [Str] = ["04-cv-1234", "04 Civ. 1234", "04cv1234", "04-1234"]

test "what comes before a number's year is its office, or else the number is refused" (
  office: Digit,
  letter: Letter,
) {
  capital = "{Char(letter)}".upper_ascii()
  for number in number_forms {
    for link in [":", ": ", "-", " - ", " ", ".", "/", ";", "\u{fffd}"] {
      for head in ["{office}", "1{office}"] {
        if reading("No. {head}{link}{number} (D. Mass.)") is some(docket) {
          expect docket.starts_with("mad {head}:04-") and docket.ends_with("-1234")
        }
      }

      for head in ["Z{capital}", "l", "10{office}"] {
        expect reading("No. {head}{link}{number} (D. Mass.)") is none
      }
    }

    for head in ["Z{capital}-", "l:", "10{office}:", "{office}: "] {
      expect reading("Doe v. Roe, {head}{number} (D. Mass.)") is none
    }
  }
}

test "an MDL's case number is never read as the panel's number" (year: Digit) {
  for number in ["0{year}-MD-1358", "0{year} MD 1358", "0{year}md1358", "0{year}-1358"] {
    expect reading("MDL No. {number} (S.D.N.Y.)") == "nysd 0{year}-md-1358"
    expect reading("MDL No. 1:{number} (S.D.N.Y.)") == "nysd 1:0{year}-md-1358"
  }
}

test "no character in the middle of a serial cuts it short, or becomes a digit" {
  for code in 0x21..0x2500 {
    char = Char.of(u32(code)) else panic("these are all characters")
    if char.is_digit() or unicode.nfkc("{char}") == "(" { continue }  // "(3)" picks a defendant.
    expect reading("No. 04-cv-12{char}34 (D. Mass.)") is none | some("mad 04-cv-1234")
    expect reading("No. 04-cv-12{char} (D. Mass.)") is none | some("mad 04-cv-12")
  }
}

const kind_words: List<(Text, Text)> = [
  ("Civil", "cv"),
  ("Civ.", "cv"),
  ("Criminal", "cr"),
  ("Crim.", "cr"),
  ("Cr.", "cr"),
  ("Miscellaneous", "mc"),
  ("Misc.", "mc"),
  ("Magistrate", "mj"),
]

test "a kind is kept, with any noun and any label, wherever it stands" {
  for (word, kind) in kind_words {
    for noun in ["", " Action", " Act.", " A.", " Case", " Docket"] {
      for number in ["{word}{noun} No. 04-1234", "{word}{noun} 04-1234"] {
        for parties in ["", "Doe v. Roe, ", "Doe v. Roe "] {
          expect reading("{parties}{number} (D. Mass.)") == "mad 04-{kind}-1234"
        }
      }
    }

    for number in ["{word} 04-1234", "04 {word} 1234", "04-1234-{word}", "04-1234 {word}"] {
      expect reading("No. {number} (D. Mass.)") == "mad 04-{kind}-1234"
    }
  }
}

// ## Several dockets

test "two dockets are refused, however they're dressed and linked" (word: MadeUp) {
  name = "{word}".upper_ascii()
  for label in ["No. ", "Nos. ", "Civ. A. No. ", ""] {
    for tail in ["", "-{name}", "-CIV-{name}", " JSW", " ({word})", "(L)", " JSW (AJWx)"] {
      for link in [
        ", ",
        "; ",
        " & ",
        " and ",
        " or ",
        " to ",
        " - ",
        " c/w ",
        ", consolidated with ",
      ] {
        for second in ["04-1235{tail}", "-1235", "1235"] {
          expect reading("D. Mass. {label}04-1234{tail}{link}{second}") is none
          expect reading("{label}04-1234{tail}{link}{second} (D. Mass.)") is none
        }
      }
    }
  }

  expect reading("MDL {each("", "No. ")}875{each(", ", " & ")}876 (E.D. Pa.)") is none
}

test "a line with a case's number is never read as its MDL" (letter: Letter) {
  capital = "{Char(letter)}".upper_ascii()
  numbers = ["{capital}-01-3624", "01-z{Char(letter)}-3624", "No. {capital}3624", "No. 3624"]
  for number in numbers {
    for label in ["", "Case ", "Civ. A. "] {
      expect reading("In re Roe, MDL No. 875, {label}{number} (S.D. Tex.)") != "jpml mdl-875"
      expect reading("In re Roe, {label}{number}, MDL No. 875 (S.D. Tex.)") != "jpml mdl-875"
    }
  }
}

// ## Numbers that aren't dockets

test "a bankruptcy's number is refused, whatever noun its label has" (noun: MadeUp) {
  words: [Str] = [
    "Bankruptcy", "Bankr.", "Bkrtcy.", "Bk.", "Bky.", "BKC", "Adversary", "Adv.", "B.A.P.",
    "Chapter 7", "Ch. 11", "Ch. 13",
  ]
  for word in words {
    for label in ["No.", "Case No.", "{noun} No.", "{noun} Number"] {
      expect reading("In re Roe, {word} {label} 04-12 (D. Del.)") is none
    }
  }

  for number in ["04-12-BK", "04-12-bk", "04-12-BKC-AJC", "04-12 BKC", "04-12 (Bankruptcy)"] {
    expect reading("No. {number} (D. Del.)") is none
  }

  expect reading("No. 04-12 ({each("Bankruptcy, D. Del.", "9th Cir.) (B.A.P.")})") is none
}

test "a reference to something else is no docket, and doesn't hide one" {
  reference = each(
    "Pub. L. No. 98-353",
    "Public Law No. 98-353",
    "H.R. Rep. No. 95-595",
    "Document No. 15-3",
    "Docket Entry No. 15-3",
    "12 Misc. 2d 45",
    "12 C.A. 4th 45",
    "In MDL 2004 WL 1234",
    "In MDL 2004 U.S. Dist. LEXIS 1234",
    "J.P.M.D.L. 1991",
    "Jud. Pan. MDL 1991",
  )
  expect reading("D. Mass., {reference}") is none
  expect reading("D. Mass. No. 04-cv-12, {reference}") == "mad 04-cv-12"
}
