// Follows a cited docket from move to move, until the chain ends or would repeat itself.
import time { Date }
import ./dockets { Docket }
import ./records { Next }

// A docket under its full name, which may be longer than the one that was asked for.
pub data Stop { docket: Docket, next: Next }

// What came of asking for a docket's records.
pub type Answer = found(Stop) | missed(Miss)
pub type Miss = unknown | ambiguous | unreadable(Text) | unavailable(Text)

pub type End = current(Docket) | cycle(Docket) | unresolved(Obstacle)

pub type Obstacle =
  | no_records(Docket, Miss)
  | wrong_docket(asked: Docket, answered: Docket)
  | moved_elsewhere(Text)
  | conflicting_moves(Date)
  | stray_record

pub type Chain { pub readonly stops: List<Stop>, pub readonly end: End }
  // No chain visits a docket twice.
  claim has_no_repeats(@stops)
  // Each docket is where the one before it moved to.
  claim is_linked(@stops)
  // A cycle names the docket that the last move would return to.
  claim if @end is :cycle(repeated) {
    (any stop in @stops { stop.docket == repeated })
      and @stops.last() is some(last)
      and leads_to(last, repeated)
  }
  // A chain has a current docket just when its last one has no further move.
  claim if @end is :current(docket) { @stops.last() == Stop { docket, next: :stays } }
  claim if @stops.last() is some(last) and last.next is :stays { @end == :current(last.docket) }
  // It's unresolved only for the reason that it gives.
  claim if @end is :unresolved(obstacle) { is_blocked_by(@stops, obstacle) }

pub fn follow(cited: Docket, look_up: fn(Docket) -> Answer) -> Chain {
  // The chain begins at the cited docket, and has nothing in it but answers.
  claim result.begins_at(cited)
  claim every stop in result.stops { was_answered(stop) }

  // A chain that would return to a docket is reported as a cycle.
  claim every stop in result.stops {
    if result.stops.last()?.next is some(:moves(move)) and move.to == :docket(stop.docket) {
      result.end == :cycle(stop.docket)
    }
  }

  // It gives up for want of records only if asking for them came to nothing.
  claim if result.end is :unresolved(:no_records(docket, miss)) {
    any ask(asked, _) returned answer { asked == docket and answer == :missed(miss) }
  }

  claim if result.end is :unresolved(:wrong_docket(wanted, answered)) {
    any ask(asked, _) returned answer {
      asked == wanted and answer is :found(stop) and stop.docket == answered
    }
  }

  // It asks only for the cited docket, and for one that an answer moved to.
  claim before ask(asked, _) {
    asked == cited
      or any ask(_, _) returned answer { answer is :found(stop) and moves_to_docket(stop, asked) }
  }

  var stops = List<Stop>(), wanted = cited
  loop {
    // The stops so far are a sound chain, and `wanted` is where it goes next.
    invariant has_no_repeats(stops) and is_linked(stops)
    invariant if stops.is_empty() {
      wanted == cited
    } else {
      stops[0].docket.completes(cited)
        and stops[stops.size - 1].next is :moves(move)
        and move.to == :docket(wanted)
    }

    if visits(stops, wanted) { return Chain { stops, end: :cycle(wanted) } }
    stop = match ask(wanted, look_up) {
      :found(found) => found
      :missed(miss) => return Chain { stops, end: :unresolved(:no_records(wanted, miss)) }
    }

    if not stop.docket.completes(wanted) {
      return Chain { stops, end: :unresolved(:wrong_docket(asked: wanted, answered: stop.docket)) }
    }

    // A short name may turn out to be a docket that's already in the chain.
    if visits(stops, stop.docket) { return Chain { stops, end: :cycle(stop.docket) } }
    stops.push(stop)

    wanted = match stop.next {
      :moves(move) => match move.to {
        :docket(docket) => docket
        :elsewhere(name) => return Chain { stops, end: :unresolved(:moved_elsewhere(name)) }
      }
      :stays => return Chain { stops, end: :current(stop.docket) }
      :conflicts(date) => return Chain { stops, end: :unresolved(:conflicting_moves(date)) }
      :has_stray_record => return Chain { stops, end: :unresolved(:stray_record) }
    }
  }
}

fn visits(stops: [Stop], docket: Docket) -> Bool { stops.any(stop => stop.docket == docket) }

// This gives the claims a name for the calls of `look_up`.
fn ask(docket: Docket, look_up: fn(Docket) -> Answer) -> Answer { look_up(docket) }

// An empty chain says that it was the cited docket whose records couldn't be had.
pub spec fn Chain.begins_at(self, cited: Docket) -> Bool {
  if @stops.first() is some(first) { return first.docket.completes(cited) }
  match @end {
    :unresolved(:no_records(asked, _)) | :unresolved(:wrong_docket(asked, _)) => asked == cited
    else => false
  }
}

pub spec fn was_answered(stop: Stop) -> Bool {
  any ask(_, _) returned answer { answer == :found(stop) }
}

spec fn has_no_repeats(stops: [Stop]) -> Bool {
  every i in 0..stops.size {
    every j in 0..i { stops[j].docket != stops[i].docket }
  }
}

spec fn is_linked(stops: [Stop]) -> Bool {
  every i in 1..stops.size { leads_to(stops[i - 1], stops[i].docket) }
}

spec fn is_blocked_by(stops: [Stop], obstacle: Obstacle) -> Bool {
  next = stops.last()?.next
  match obstacle {
    :no_records(docket, _) => awaits(stops, docket)
    :wrong_docket(asked, answered) => awaits(stops, asked) and not answered.completes(asked)
    :moved_elsewhere(name) => next is some(:moves(move)) and move.to == :elsewhere(name)
    :conflicting_moves(date) => next == :conflicts(date)
    :stray_record => next == :has_stray_record
  }
}

// Is true if the chain hasn't begun, or its last move is to `docket`.
spec fn awaits(stops: [Stop], docket: Docket) -> Bool {
  if stops.last() is some(last) { moves_to_docket(last, docket) } else { true }
}

spec fn moves_to_docket(stop: Stop, docket: Docket) -> Bool {
  stop.next is :moves(move) and move.to == :docket(docket)
}

spec fn leads_to(stop: Stop, docket: Docket) -> Bool {
  stop.next is :moves(move) and move.to is :docket(named) and docket.completes(named)
}
