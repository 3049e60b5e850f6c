// These tests script the server's bytes and timing, on a simulated network.
import client
import fake_net
import test_peers { Step, response_steps, with_peers }
import ./chains { Chain }

with fake_net, Http = client.new_pool(quiet: true)

// Runs `program` against a server that responds to each request's path, and its time of arrival in
// milliseconds, with the steps of `script`.
fn with_server<R: Owned + Copy>(
  script: fn(Str, Int) -> List<Step>,
  program: concurrent fn(Server) -> R,
) -> R {
  site = web.site("http://lineage:80")
  outcome = with_peers(
    24h,
    [test_peers.Server { port: 80 }],
    [],
    (event, received) => {
      request = test_peers.read_http_message(edit received) else return []
      script(request.split(' ').get(1) else panic("a request has a path"), event.at_ms)
    },
    () => program(Server.new(site)),
  )
  outcome.result else panic("the program didn't end")
}

fn ok(body: Str) -> List<Step> { response_steps(30, 200, body) }

fn docket(text: Str) -> Docket { dockets.read(text) else panic("that's a docket") }

fn chain_of(cited: Str, script: fn(Str) -> List<Step>) -> Chain {
  with_server(
    (path, _) => script(path),
    server => chains.follow(docket(cited), asked => server.look_up(asked)),
  )
}

fn names(chain: Chain) -> Text {
  chain.stops.map(stop => stop.docket.normal_form()).join(", ")
}

fn reply(name: Str, record_list: [Str]) -> List<Step> {
  ok("\{\"docket\": {json.quote(name)}, \"records\": [{record_list.join(",")}]\}")
}

const transfer =
  `{"type": "transfer", "date": "1995-03-01", "from": "nysd 1:94-cv-12", "to": "paed 2:95-cv-88"}`

test "a transfer and a consolidation are followed to the lead case" {
  consolidation = `
    {"type": "consolidation", "date": "1995-06-01", "lead": "paed 2:91-md-875",
     "members": ["paed 2:95-cv-7", "paed 2:95-cv-88", "paed 2:91-md-875"]}
    `
  chain = chain_of("nysd 94-cv-12", path => match path {
    "/dockets/nysd/94-cv-12" => reply("nysd 1:94-cv-12", [transfer])
    "/dockets/paed/2%3A95-cv-88" => reply("paed 2:95-cv-88", [consolidation, transfer])
    "/dockets/paed/2%3A91-md-875" => reply("paed 2:91-md-875", [consolidation])
    else => panic("another member case was asked for")
  })

  expect names(chain) == "nysd 1:94-cv-12, paed 2:95-cv-88, paed 2:91-md-875"
  expect chain.end == :current(docket("paed 2:91-md-875"))
}

test "a remand to the first docket is a cycle" {
  remand =
    `{"type": "remand", "date": "1999-01-04", "from": "paed 2:95-cv-88", "to": "nysd 1:94-cv-12"}`
  chain = chain_of("nysd 94-cv-12", path => {
    reply(if path.contains("nysd") { "nysd 1:94-cv-12" } else { "paed 2:95-cv-88" }, [
      transfer,
      remand,
    ])
  })

  expect names(chain) == "nysd 1:94-cv-12, paed 2:95-cv-88"
  expect chain.end == :cycle(docket("nysd 1:94-cv-12"))
}

test "a remand to a state court ends the chain unresolved" {
  remand =
    `{"type": "remand", "date": "1999-01-04", "from": "cand 98-cv-1", "to": "Cal. Super. 77"}`
  expect chain_of("cand 98-cv-1", _ => reply("cand 98-cv-1", [remand])).end
    == :unresolved(:moved_elsewhere("Cal. Super. 77"))
}

fn answer_to(steps: List<Step>) -> Answer {
  with_server((_, _) => steps, server => server.look_up(:mdl(1)))
}

test "each status has its own meaning" {
  expect answer_to(response_steps(0, 404, "")) == :missed(:unknown)
  expect answer_to(response_steps(0, 409, "")) == :missed(:ambiguous)
  expect answer_to(response_steps(0, each(204, 302, 403, 500), "")) is :missed(:unavailable(_))
  expect answer_to([Step { action: :reset }]) is :missed(:unavailable(_))
}

test "a reply that can't be understood never passes for a docket with no moves" {
  body = each(
    "<html>",
    `{"docket": "jpml mdl-1"}`,
    `{"docket": "jpml mdl-1", "records": null}`,
    `{"docket": "jpml mdl-1", "records": [`,
    `{"docket": "MDL 1", "records": []}`,
    `{"docket": "jpml mdl-1", "records": [{"type": "severance", "date": "1999-01-04"}]}`,
    `{"docket": "jpml mdl-1", "records": [{"type": "remand", "from": "jpml mdl-1", "to": "x"}]}`,
  )
  expect answer_to(ok(body)) is :missed(:unreadable(_))
}
