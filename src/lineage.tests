// These tests script the server's bytes and timing, on a simulated network.
import client
import fake_net
import test_peers { Step, response_steps, with_peers }
import ./chains { Chain }

with fake_net, Http = client.new_pool(quiet: true), Pace = new_pace(rate)

const rate = Rate { requests: 5, per: 1s }

// Runs `program` against a server that responds to each request's path, and its time of arrival in
// milliseconds, with the steps of `script`.
fn with_server<R: Owned + Copy>(
  script: fn(Str, Int) -> List<Step>,
  dials: List<fake_net.ConnectOutcome> = [],
  program: concurrent fn(Server) -> R,
) -> R {
  site = web.site("http://lineage:80")
  outcome = with_peers(
    48h,
    [test_peers.Server { port: 80, dials }],
    [],
    (event, received) => {
      request = test_peers.read_http_message(edit received) else return []
      script(request.split(' ').get(1) else panic("a request has a path"), event.at_ms)
    },
    () => program(Server.new(site, rate)),
  )
  outcome.result else panic("the program didn't end")
}

fn ok(body: Str) -> List<Step> { response_steps(30, 200, body) }

fn docket(text: Str) -> Docket { dockets.read(text) else panic("that's a docket") }

fn chain_of(cited: Str, script: fn(Str) -> List<Step>) -> Chain {
  with_server(
    (path, _) => script(path),
    server => chains.follow(docket(cited), asked => server.look_up(asked)),
  )
}

fn names(chain: Chain) -> Text {
  chain.stops.map(stop => stop.docket.normal_form()).join(", ")
}

fn reply(name: Str, record_list: [Str]) -> List<Step> {
  ok("\{\"docket\": {json.quote(name)}, \"records\": [{record_list.join(",")}]\}")
}

const transfer =
  `{"type": "transfer", "date": "1995-03-01", "from": "nysd 1:94-cv-12", "to": "paed 2:95-cv-88"}`

test "a transfer and a consolidation are followed to the lead case" {
  consolidation = `
    {"type": "consolidation", "date": "1995-06-01", "lead": "paed 2:91-md-875",
     "members": ["paed 2:95-cv-7", "paed 2:95-cv-88", "paed 2:91-md-875"]}
    `
  chain = chain_of("nysd 94-cv-12", path => match path {
    "/dockets/nysd/94-cv-12" => reply("nysd 1:94-cv-12", [transfer])
    "/dockets/paed/2%3A95-cv-88" => reply("paed 2:95-cv-88", [consolidation, transfer])
    "/dockets/paed/2%3A91-md-875" => reply("paed 2:91-md-875", [consolidation])
    else => panic("another member case was asked for")
  })

  expect names(chain) == "nysd 1:94-cv-12, paed 2:95-cv-88, paed 2:91-md-875"
  expect chain.end == :current(docket("paed 2:91-md-875"))
}

test "a remand to the first docket is a cycle" {
  remand =
    `{"type": "remand", "date": "1999-01-04", "from": "paed 2:95-cv-88", "to": "nysd 1:94-cv-12"}`
  chain = chain_of("nysd 94-cv-12", path => {
    reply(if path.contains("nysd") { "nysd 1:94-cv-12" } else { "paed 2:95-cv-88" }, [
      transfer,
      remand,
    ])
  })

  expect names(chain) == "nysd 1:94-cv-12, paed 2:95-cv-88"
  expect chain.end == :cycle(docket("nysd 1:94-cv-12"))
}

test "a remand to a state court ends the chain unresolved" {
  remand =
    `{"type": "remand", "date": "1999-01-04", "from": "cand 98-cv-1", "to": "Cal. Super. 77"}`
  expect chain_of("cand 98-cv-1", _ => reply("cand 98-cv-1", [remand])).end
    == :unresolved(:moved_elsewhere("Cal. Super. 77"))
}

fn answer_to(steps: List<Step>) -> Answer {
  with_server((_, _) => steps, server => server.look_up(:mdl(1)))
}

test "each status has its own meaning" {
  expect answer_to(response_steps(0, 404, "")) == :missed(:unknown)
  expect answer_to(response_steps(0, 409, "")) == :missed(:ambiguous)
  expect answer_to(response_steps(0, each(204, 302, 403, 500), "")) is :missed(:unavailable(_))
  expect answer_to([Step { action: :reset }]) is :missed(:unavailable(_))
}

test "a reply that can't be understood never passes for a docket with no moves" {
  body = each(
    "<html>",
    `{"docket": "jpml mdl-1"}`,
    `{"docket": "jpml mdl-1", "records": null}`,
    `{"docket": "jpml mdl-1", "records": [`,
    `{"docket": "MDL 1", "records": []}`,
    "\{\"docket\": \"jpml mdl-1\", \"records\": [{transfer}], \"records\": []\}",
    `
      {"docket": "jpml mdl-1",
       "records": [{"type": "consolidation", "date": "1999-01-04", "lead": "jpml mdl-1"}]}
      `,
    `{"docket": "jpml mdl-1", "records": [{"type": "severance", "date": "1999-01-04"}]}`,
    `{"docket": "jpml mdl-1", "records": [{"type": "remand", "from": "jpml mdl-1", "to": "x"}]}`,
  )
  expect answer_to(ok(body)) is :missed(:unreadable(_))
}

// ## The rate

const no_moves = `{"docket": "jpml mdl-1", "records": []}`

fn busy_for(seconds: Int, status: Int = 429) -> List<Step> {
  head = "HTTP/1.1 {status} Busy\r\nretry-after: {seconds}\r\ncontent-length: 0\r\n\r\n"
  [test_peers.send(0, head)]
}

type Behavior = at_once | kept_alive | slow | unavailable | busy | reset | silent

fn Behavior.steps(self) -> List<Step> {
  kept_alive = "HTTP/1.1 200 OK\r\ncontent-length: {no_moves.size}\r\n\r\n{no_moves}"
  match self {
    :at_once => response_steps(0, 200, no_moves)
    :kept_alive => [test_peers.send(0, kept_alive)]
    :slow => response_steps(700, 200, no_moves)
    :unavailable => response_steps(0, 503, "")
    :busy => busy_for(0)
    :reset => [Step { action: :reset }]
    :silent => []
  }
}

// Returns when each request arrived, during `count` lookups. After `script`, the server behaves.
fn arrival_times(
  count: Int,
  script: [List<Step>],
  dials: List<fake_net.ConnectOutcome> = [],
) -> List<Int> {
  var times = List<Int>()
  _ = with_server(
    (_, at_ms) => {
      times.push(at_ms)
      script.get(times.size - 1) else Behavior.at_once.steps()
    },
    dials,
    server => List.filled_by(count, _ => server.look_up(:mdl(1))),
  )
  times
}

test "however the server behaves, no second has more than five requests" (
  behaviors: [Behavior; 8],
) {
  times = arrival_times(8, behaviors.map(behavior => behavior.steps()))
  expect times.size >= 8
  for i in 5..times.size { expect times[i] - times[i - 5] >= 1000 }
}

test "a request that's held up on its way doesn't crowd the next ones" {
  times = arrival_times(8, [], dials: [:delay(900), :delay(0)])
  for i in 5..8 { expect times[i] - times[i - 5] >= 1000 }
}

test "a request that a kept connection loses isn't sent again out of turn" {
  times = arrival_times(2, [Behavior.kept_alive.steps(), Behavior.reset.steps()])
  expect times.size == 3 and times[2] - times[1] >= 200
}

test "requests are spaced evenly from the start, and no wider than they need be" {
  times = arrival_times(20, [])
  expect times[0] >= 200 and times[19] < 5000
}

test "a server that's briefly down is asked again, up to four times in all" {
  down = each(
    response_steps(0, each(429, 502, 503, 504), ""),
    Behavior.reset.steps(),
    Behavior.silent.steps(),
  )
  expect arrival_times(1, [down]).size == 2
  expect arrival_times(1, List.filled(9, down)).size == 4
}

test "any other status isn't asked for again" {
  expect arrival_times(1, [response_steps(0, each(400, 403, 404, 409, 500), "")]).size == 1
}

test "a reply has 30 seconds" {
  expect arrival_times(1, [response_steps(29_000, 200, no_moves)]).size == 1
  expect arrival_times(1, [response_steps(31_000, 200, no_moves)]).size == 2
}

test "a redirect isn't followed, since that would be a request out of turn" {
  head = "HTTP/1.1 {each(301, 302, 307)} Moved\r\nlocation: /b\r\ncontent-length: 0\r\n\r\n"
  expect arrival_times(1, [[test_peers.send(0, head)]]).size == 1
}

test "Retry-After holds back a retry, and the next docket too" {
  times = arrival_times(2, List.filled(4, busy_for(600, status: each(429, 502, 503, 504))))
  expect times.size == 5
  for i in 1..5 { expect times[i] - times[i - 1] >= 600_000 }
}

test "Retry-After holds back the next docket after a status that isn't retried" {
  times = arrival_times(2, [busy_for(600, status: each(403, 500))])
  expect times.size == 2 and times[1] - times[0] >= 600_000
}

test "Retry-After may be a date" {
  // The simulated clock starts just after 09:00 on this day.
  head =
    "HTTP/1.1 429 Busy\r\nretry-after: Mon, 01 Mar 2027 11:00:00 GMT\r\ncontent-length: 0\r\n\r\n"
  times = arrival_times(1, [[test_peers.send(0, head)]])
  expect 7_100_000 <= times[1] - times[0] <= 7_200_000
}

test "Retry-After holds back requests for a day at most" {
  times = arrival_times(1, [busy_for(each(86_400, 999_999))])
  expect 86_400_000 <= times[1] - times[0] < 86_410_000
}

// Sends a byte less than it promised, and then goes silent or drops the connection.
fn cut_short(status: Int, header: Str, body: Str) -> List<Step> {
  head = "HTTP/1.1 {status} X\r\n{header}\r\ncontent-length: {body.size + 1}\r\n\r\n"
  var steps: List<Step> = [test_peers.send(0, head + body)]
  if each(true, false) {
    steps.push(Step { after_ms: 10, action: each(:close, :reset) })
  }

  steps
}

test "Retry-After is obeyed though the rest of the response is cut short" {
  times = arrival_times(1, [cut_short(each(429, 503), "retry-after: 600", "Slow down")])
  expect times.size == 2 and times[1] - times[0] >= 600_000
}

test "records that are cut short are asked for again, and never believed" {
  steps = cut_short(200, "content-type: application/json", no_moves)
  expect arrival_times(1, [steps]).size == 2
  expect answer_to(steps) is :missed(:unavailable(_))
}

// Gives no length, so only the closed connection shows where the body ends.
fn without_length(body: Str) -> List<Step> {
  [test_peers.send(0, "HTTP/1.0 200 OK\r\n\r\n{body}"), Step { after_ms: 10, action: :close }]
}

test "records that are cut short are asked for again, even if no length was promised" {
  expect arrival_times(1, [without_length(`{"docket": "jpml mdl-1", "rec`)]).size == 2
}

test "however a reply is framed, it's asked for again just when it's cut short" {
  size = each(0..=no_moves.size)
  sent = no_moves[..size]
  is_whole = size == no_moves.size
  chunks = if is_whole { "{sent}\r\n0\r\n\r\n" } else { sent }
  message = each(
    "HTTP/1.1 200 OK\r\ncontent-length: {no_moves.size}\r\n\r\n{sent}",
    "HTTP/1.1 200 OK\r\ntransfer-encoding: chunked\r\n\r\n{no_moves.size.hex(2)}\r\n{chunks}",
    "HTTP/1.1 200 OK\r\n\r\n{sent}",
  )
  steps: List<Step> = [test_peers.send(0, message), Step { after_ms: 10, action: :close }]
  expect arrival_times(1, [steps]).size == if is_whole { 1 } else { 2 }
}
