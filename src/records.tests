fn place(serial: dockets.Serial) -> Place { :docket(:mdl(serial)) }

fn in_year(year: Int) -> Date { Date.of(year, 1, 1) else panic("that's a date") }

fn transfer(year: Int, from: dockets.Serial, to: dockets.Serial) -> Record {
  :transfer(Handover { date: in_year(year), from: place(from), to: place(to) })
}

test "a docket with no records, or only arrivals, stays" {
  expect next_from(place(1), []) == :stays
  expect next_from(place(1), [transfer(1995, from: 2, to: 1)]) == :stays
}

test "the latest move counts, in whatever order the records come" {
  var records: List<Record> = [
    transfer(1995, from: 1, to: 2),
    transfer(2001, from: 1, to: 3),
    transfer(1999, from: 2, to: 1),
  ]
  if each(false, true) { records.reverse() }
  expect next_from(place(1), records)
    == :moves(Move { kind: :transferred, date: in_year(2001), to: place(3) })
}

test "a member goes to the lead, and the lead goes nowhere" {
  members: List<Place> = [place(1), place(2), place(3)]
  record = Record.consolidation(Consolidation { date: in_year(1995), lead: place(2), members })
  expect next_from(place(each(1, 3)), [record])
    == :moves(Move { kind: :consolidated, date: in_year(1995), to: place(2) })
  expect next_from(place(2), [record]) == :stays
  expect next_from(place(4), [record]) == :has_stray_record
}

test "two moves on the last day conflict, unless they agree" {
  first = transfer(1995, from: 1, to: 2)
  other = transfer(1995, from: 1, to: 3)
  expect next_from(place(1), [first, other]) == :conflicts(in_year(1995))
  expect next_from(place(1), [first, first]) is :moves(_)
  expect next_from(place(1), [first, other, transfer(9999, from: 1, to: 4)]) is :moves(_)
}
