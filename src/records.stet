// A docket's lineage records, and what they say about where its case went next.
import json { Json }
import time { Date }
import ./dockets { Docket }

// A record may name something that isn't a federal docket, such as a case in a state court.
pub type Place = docket(Docket) | elsewhere(Text)

pub Place is Shown {
  fn text(self) -> Text {
    match self {
      :docket(docket) => docket.normal_form()
      :elsewhere(name) => name
    }
  }
}

pub Place is FromText {
  fn read(text: Str) -> Place? {
    if dockets.read(text) is some(docket) { Place.docket(docket) } else { Place.elsewhere(text) }
  }
}

pub type Record = transfer(Handover) | remand(Handover) | consolidation(Consolidation)
pub data Handover { date: Date, from: Place, to: Place }

// Courts often list the lead case among the members too.
pub data Consolidation { date: Date, lead: Place, members: List<Place> }

// A record of any other type fails to decode. Skipping it could hide a move.
pub Record is Json { tag = :member("type") }

pub type MoveKind = transferred | remanded | consolidated
pub data Move { kind: MoveKind, date: Date, to: Place }

// - `conflicts`: the latest moves were made on this day, to different places.
// - `has_stray_record`: a record doesn't name the docket, so the records can't be trusted.
pub type Next = stays | moves(Move) | conflicts(Date) | has_stray_record

// Returns the move by which this record takes a case out of `place`, if it does.
fn Record.move_from(self, place: Place) -> Move? {
  match self {
    :transfer(it) if it.from == place => Move { kind: :transferred, date: it.date, to: it.to }
    :remand(it) if it.from == place => Move { kind: :remanded, date: it.date, to: it.to }
    :consolidation(it) if it.lead != place and it.members.has(place) => Move {
      kind: :consolidated,
      date: it.date,
      to: it.lead,
    }
    else => none
  }
}

fn Record.names(self, place: Place) -> Bool {
  match self {
    :transfer(it) | :remand(it) => it.from == place or it.to == place
    :consolidation(it) => it.lead == place or it.members.has(place)
  }
}

// A case that came back may have left again, so the latest move out is the one that counts.
pub fn next_from(place: Place, records: [Record]) -> Next {
  // A case stays just when its records are all about it, and none of them takes it away.
  claim (result is :stays) == every record in records { ends_at(record, place) }

  // A move is one that's on record, and nothing as late takes the case anywhere else.
  claim if result is :moves(move) {
    any record in records { shows(record, place, move) }
  }

  claim if result is :moves(move) {
    every record in records {
      ends_at(record, place)
        or date_of(record) < move.date
        or (date_of(record) == move.date and end_of(record) == move.to)
    }
  }

  // A consolidation is followed to its lead case, never to a member case.
  claim if result is :moves(move) and move.kind is :consolidated {
    move.to != place
      and any record in records { record is :consolidation(it) and it.lead == move.to }
  }

  // It gives up only for the reasons that it names.
  claim (result is :has_stray_record)
    == any record in records { not ends_at(record, place) and not starts_at(record, place) }
  claim if result is :conflicts(date) {
    (every record in records { ends_at(record, place) or date_of(record) <= date })
      and any a in records {
        any b in records {
          leaves_on(a, place, date) and leaves_on(b, place, date) and end_of(a) != end_of(b)
        }
      }
  }

  if not records.all(record => record.names(place)) { return :has_stray_record }
  moves = records.filter_map(record => record.move_from(place))
  latest = moves.max_by(move => move.date) else return :stays
  if moves.any(move => move.date == latest.date and move.to != latest.to) {
    return :conflicts(latest.date)
  }

  :moves(latest)
}

// ## The terms of the claims

spec fn date_of(record: Record) -> Date {
  match record {
    :transfer(it) | :remand(it) => it.date
    :consolidation(it) => it.date
  }
}

spec fn end_of(record: Record) -> Place {
  match record {
    :transfer(it) | :remand(it) => it.to
    :consolidation(it) => it.lead
  }
}

spec fn starts_at(record: Record, place: Place) -> Bool {
  match record {
    :transfer(it) | :remand(it) => it.from == place
    :consolidation(it) => it.members.has(place) and it.lead != place
  }
}

spec fn leaves_on(record: Record, place: Place, date: Date) -> Bool {
  starts_at(record, place) and date_of(record) == date
}

pub spec fn ends_at(record: Record, place: Place) -> Bool {
  end_of(record) == place and not starts_at(record, place)
}

spec fn shows(record: Record, place: Place, move: Move) -> Bool {
  starts_at(record, place)
    and move.date == date_of(record)
    and move.to == end_of(record)
    and (move.kind is :transferred) == (record is :transfer(_))
    and (move.kind is :remanded) == (record is :remand(_))
}
