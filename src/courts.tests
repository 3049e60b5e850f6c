test "there are 94 districts and 13 circuits" {
  expect Court.all.count(court => not court.hears_appeals()) == 94
  expect Court.all.count(court => court.hears_appeals()) == 13
}

test "no two courts share a spelling" {
  for court in Court.all {
    for spelling in court.spellings() { expect find(spelling) == court }
  }
}

test "a court is found however it's written" {
  expect find(each("S.D.N.Y.", "sdny", "NYSD", "S.D. New York", "Southern District of New York"))
    == :nysd
  expect find(each("N.D. Cal.", "ND CA", "N.D. Calif.", "N.D. California")) == :cand
  expect find(each("2d Cir.", "2nd Circuit", "Second Cir.", "CA2")) == :ca2
  expect find(each("E.D. Penn.", "E.D. Pennsylvania")) == :paed
  expect find("D.D.C.") == :dcd and find("D.C. Cir.") == :cadc
}

expect find(each("", "N.D. Mass.", "Bankr. S.D.N.Y.", "Cal.")) is none
