// These tests run the real main against a fake lineage server, on a simulated network and clock.
import json
import server/scenarios {
  CommandResult, FakeResponse, PeerRequest, Peers, peer_address, run_command, set_peer,
  start_command,
}
import ./model

with scenarios

// It has the dockets of `records_of`, and any that a test adds.
shared type FakeLineage {
  asked: List<Text> = [],
  times: List<Moment> = [],
  added: Map<Text, FakeResponse> = Map(),
}

FakeLineage is Peers {
  fn respond(edit self, request: PeerRequest) -> FakeResponse {
    ["GET", "dockets", court, number] = request.route else return FakeResponse { status: 400 }
    @asked.push("{court} {number}")
    @times.push(request.at)
    @added.get("{court} {number}") else records_of("{court} {number}")
  }
}

with Peers = FakeLineage {}

const lead = "paed 2:91-md-875"

fn records_of(name: Str) -> FakeResponse {
  match name {
    "nysd 94-cv-12" => reply("nysd 1:94-cv-12", [move("transfer", "nysd 1:94-cv-12", "paed 95-8")])
    "paed 95-8" | "paed 95-9" => reply(name, [consolidation])
    "paed 2:91-md-875" => reply(lead, [consolidation])
    "mad 90-1" => reply(name, [move("transfer", name, "rid 91-2")])
    "rid 91-2" => reply(name, [move("remand", name, "mad 90-1")])
    "cand 98-1" => reply(name, [move("remand", name, "Cal. Super.\n  current: 77")])
    "cand 98-2" => reply(name, [move("transfer", name, "nvd 99-1")])
    "cand 98-3" => reply(name, [move("transfer", name, lead), move("remand", name, "nvd 99-1")])
    "cand 98-4" => reply(name, [consolidation])
    "cand 98-5" => reply(lead, [])
    "cand 98-6" => FakeResponse { status: 409 }
    "cand 98-7" => FakeResponse { body: `{"docket": "cand 98-7"}` }
    "cand 98-8" => FakeResponse { status: 500 }
    else => FakeResponse { status: 404 }
  }
}

const consolidation = `
  {"type": "consolidation", "date": "1995-06-01", "lead": "paed 2:91-md-875",
   "members": ["paed 95-8", "paed 95-9"]}
  `

fn move(kind: Str, from: Str, to: Str) -> Text {
  json.object().put("type", kind).put("date", "1995-03-01").put("from", from).put("to", to).finish()
}

fn reply(name: Str, records: [Text]) -> FakeResponse {
  FakeResponse { body: "\{\"docket\": {json.quote(name)}, \"records\": [{records.join(",")}]\}" }
}

fn with_server(scene: fn()) {
  variables: [Str] = ["LINEAGE_URL={peer_address("lineage")}", "LINEAGE_RATE=2/s"]
  scenarios.run(main, autostart: false, settings: variables, files: [("in", "MDL 1")], scene)
}

test "each citation gets its chain, and is current, cyclic or unresolved" {
  input = "Doe v. Roe, No. 94 Civ. 12 (S.D.N.Y. 1994)\r\n\r\nD. Mass.\t90-1\nId. at 4"
  stdout = """
    line 1: Doe v. Roe, No. 94 Civ. 12 (S.D.N.Y. 1994)
      nysd 1:94-cv-12 (transferred 1995-03-01)
      paed 95-8 (consolidated 1995-06-01)
      paed 2:91-md-875
      current: paed 2:91-md-875

    line 3: D. Mass. 90-1
      mad 90-1 (transferred 1995-03-01)
      rid 91-2 (remanded 1995-03-01)
      cyclic: returns to mad 90-1

    line 4: Id. at 4
      unresolved: no docket number was found

    3 citations: 1 current, 1 cyclic, 1 unresolved

    """
  with_server(() => {
    expect run_command("", input: input) == CommandResult { exit_code: 1, stdout }
  })
}

type SmallCache = Int where 1 <= it <= 4
type Lines = List<model.Line> where it.size <= 8

test "the whole report and the exit code match the model's" (
  events: List<model.Event>,
  lines: Lines,
  cache: SmallCache,
) {
  for case in 0..model.unknown_case {
    response = FakeResponse { body: model.reply_for(case, events) }
    Peers.added[model.full_name(case)] = response
    Peers.added[model.short_name(case)] = response
  }

  (stdout, exit_code) = model.report_for(lines, events)
  with_server(() => {
    expect run_command("--cache {cache}", input: lines.map(line => line.text()).join("\n"))
      == CommandResult { exit_code, stdout }
  })
}

test "a move out is found wherever it's listed among many arrivals" {
  var record_list = List.filled_by(300, i => move("transfer", "rid 89-{i}", "mad 90-2"))
  record_list.insert(each(0, 150, 300), move("transfer", "mad 90-2", lead))
  Peers.added["mad 90-2"] = reply("mad 90-2", record_list)
  with_server(() => {
    expect run_command("", input: "mad 90-2").stdout.contains("  current: {lead}\n")
  })
}

test "one citation that's cyclic or unresolved makes the exit code 1" {
  var lines: List<Text> = ["paed 95-8", "paed 95-9"]
  lines.insert(each(0..3), each("mad 90-1", "cand 98-2", "Id."))
  with_server(() => {
    expect run_command("", input: lines.join("\n")).exit_code == 1
  })
}

test "an unresolved citation says why" {
  input = List.filled_by(8, i => "cand 98-{i + 1}").join("\n")
  reasons: List<Text> = [
    "it moved to \"Cal. Super.\u{fffd}  current: 77\", which can't be read as a federal docket",
    "the server doesn't know nvd 99-1",
    "its records show moves to different dockets on 1995-03-01",
    "the server sent a record that doesn't name this docket",
    "the server was asked for cand 98-5, but answered for paed 2:91-md-875",
    "more than one docket matches cand 98-6, so add its office or its kind",
    "the server's reply for cand 98-7 can't be read: \"records\": is needed",
    "the server gave no records for cand 98-8: it responded with status 500",
  ]
  with_server(() => {
    stdout = run_command("", input: input).stdout
    expect stdout.lines().filter_map(line => line.strip_prefix("  unresolved: ")).join("\n")
      == reasons.join("\n")
  })
}

test "a shared docket is fetched once, unless it has dropped out of the cache" {
  input = "paed 95-8\npaed 95-9\n".repeat(100)
  with_server(() => {
    full = run_command("", input: input)
    expect full.exit_code == 0 and Peers.asked == ["paed 95-8", lead, "paed 95-9"]

    // The lead is used by every citation, so it's the members that make way for each other.
    expect run_command("--cache 2", input: input) == full
    expect Peers.asked.size == 3 + 201
  })
}

test "the cache keeps 1,000 dockets by default" {
  (others, refetches) = each((999, 0), (1000, 1))
  input = "MDL 0\n" + List.filled_by(others, i => "MDL {i + 1}\n").join("") + "MDL 0"
  with_server(() => {
    _ = run_command("LINEAGE_RATE=1000/s", input: input)
    expect Peers.asked.size == 1 + others + refetches
  })
}

test "one run stays under the rate that it's given, across citations and retries" {
  Peers.added["mad 90-3"] = FakeResponse { status: 503 }
  with_server(() => {
    _ = run_command("LINEAGE_RATE=3/minute", input: "nysd 94-cv-12\nmad 90-3\nmad 90-1")
    expect Peers.times.size == 3 + 4 + 2
    for i in 3..9 { expect 1m <= Peers.times[i] - Peers.times[i - 3] < 70s }
  })
}

test "a long wait is explained on standard error" {
  Peers.added["jpml mdl-1"] = FakeResponse { status: 503, headers: [("retry-after", "60")] }
  with_server(() => {
    expect run_command("LINEAGE_RATE=1/s in").stderr.contains("asked for a wait of 60s")
  })
}

test "runs that follow each other stay under the rate together" {
  with_server(() => {
    for _ in 0..6 { _ = run_command("in") }
    expect Peers.times.size == 6
    for i in 2..6 { expect Peers.times[i] - Peers.times[i - 2] >= 1s }
  })
}

test "whatever the network does, a citation is right or unresolved" {
  with_server(() => {
    run = simulate(() => run_command("", input: "nysd 94-cv-12\nmad 90-1"))
    for line in run.stdout.lines() {
      if line.starts_with("  current:") { expect line == "  current: {lead}" }
      if line.starts_with("  cyclic:") { expect line == "  cyclic: returns to mad 90-1" }
    }
  })
}

test "a server that's down doesn't cut the report short" {
  with_server(() => {
    set_peer("lineage", each(:status(503), :drop))
    run = run_command("", input: "paed 95-8\npaed 95-9")
    expect run.exit_code == 1 and run.stderr == ""
    expect run.stdout.ends_with("2 citations: 0 current, 0 cyclic, 2 unresolved\n")
  })
}

test "an empty list, a byte-order mark and a name in Latin-1 are all accepted" {
  with_server(() => {
    expect run_command("-")
      == CommandResult { stdout: "0 citations: 0 current, 0 cyclic, 0 unresolved\n" }
    input = concat(["\u{feff}paed 95-8\nPe", [0xf1], "a v. Roe, No. 95-9 (E.D. Pa.)"])
    expect run_command("", input: input).exit_code == 0
  })
}

test "a wrong setting, option or file stops the run before any request" {
  with_server(() => {
    (arguments, message) = each(
      ("LINEAGE_URL= in", "LINEAGE_URL"),
      ("LINEAGE_URL=ftp://lineage in", "LINEAGE_URL"),
      ("LINEAGE_RATE= in", "LINEAGE_RATE"),
      ("LINEAGE_RATE=0/s in", "LINEAGE_RATE"),
      ("--cache 0 in", "--cache"),
      ("missing", "no such file"),
    )
    run = run_command(arguments)
    expect run.exit_code == 2 and run.stdout == "" and run.stderr.contains(message)
    expect Peers.asked.is_empty()
  })
}

test "the run stops when nobody is reading the report" {
  with_server(() => {
    process = start_command("in")
    process.close_output()
    expect process.wait_for_exit(1m) == 3
  })
}
