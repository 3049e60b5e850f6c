// The words of the report: an entry for each citation, and then a tally.
import printf
import ./chains { Chain, End, Miss, Obstacle, Stop }
import ./citations { Unreadable }

pub type Finding = chain(Chain) | unreadable(Unreadable)

pub fn entry(line_number: Int, citation: Str, finding: Finding) -> Text {
  var lines: List<Text> = ["line {line_number}: {citation.replace("\t", " ")}"]
  match finding {
    :unreadable(reason) => lines.push("  unresolved: {reason.message}")
    :chain(chain) => {
      for stop in chain.stops { lines.push("  {describe_stop(stop)}") }
      lines.push("  {describe_end(chain.end)}")
    }
  }

  // Neither a citation nor the server may add a line of its own, or control the terminal.
  lines.map(line => printf.replace_control_chars(line)).join("\n") + "\n\n"
}

fn describe_stop(stop: Stop) -> Text {
  name = stop.docket.normal_form()
  if stop.next is :moves(move) { "{name} ({move.kind.name} {move.date})" } else { name }
}

fn describe_end(end: End) -> Text {
  match end {
    :current(docket) => "current: {docket.normal_form()}"
    :cycle(docket) => "cyclic: returns to {docket.normal_form()}"
    :unresolved(obstacle) => "unresolved: {describe_obstacle(obstacle)}"
  }
}

fn describe_obstacle(obstacle: Obstacle) -> Text {
  match obstacle {
    :no_records(docket, miss) => describe_miss(docket.normal_form(), miss)
    :wrong_docket(asked, answered) =>
      "the server was asked for {asked.normal_form()}, but answered for {answered.normal_form()}"
    :moved_elsewhere(name) => "it moved to \"{name}\", which can't be read as a federal docket"
    :conflicting_moves(date) => "its records show moves to different dockets on {date}"
    :stray_record => "the server sent a record that doesn't name this docket"
  }
}

fn describe_miss(name: Str, miss: Miss) -> Text {
  match miss {
    :unknown => "the server doesn't know {name}"
    :ambiguous => "more than one docket matches {name}, so add its office or its kind"
    :unreadable(reason) => "the server's reply for {name} can't be read: {reason}"
    :unavailable(reason) => "the server gave no records for {name}: {reason}"
  }
}

pub data Tally { current: Int = 0, cyclic: Int = 0, unresolved: Int = 0 }

pub fn Tally.add(edit self, finding: Finding) {
  match finding {
    :unreadable(_) => @unresolved += 1
    :chain(chain) => match chain.end {
      :current(_) => @current += 1
      :cycle(_) => @cyclic += 1
      :unresolved(_) => @unresolved += 1
    }
  }
}

pub fn Tally.summary(self) -> Text {
  total = (@current + @cyclic + @unresolved).with_noun("citation", "citations")
  "{total}: {@current} current, {@cyclic} cyclic, {@unresolved} unresolved\n"
}
