// The client of the lineage server, whose API is in README.md.
import json { Json }
import rate_limit
import web
import ./chains { Answer, Stop }
import ./dockets { Docket }
import ./rates { Rate }
import ./records { Place, Record }

pub type Server { api: web.Client, gap: Duration }
  claim sends_once(@api)

pub fn Server.new(site: web.Site, rate: Rate) -> Server {
  claim result.gap == rate.gap()

  // When a reused connection breaks, the client sends the request again at once, out of turn.
  network = web.Network { reuse: :never }
  Server { api: web.Client { site, network }, gap: rate.gap() }
}

// Gives each request its turn. Provide it with `new_pace`.
pub locked port Pace = rate_limit.Limiter

pub fn new_pace(rate: Rate) -> rate_limit.Limiter {
  var pace = rate_limit.Limiter.new(rate_limit.WindowLimit { n: rate.requests, per: rate.per })
  pace.pause(rate.gap())  // An earlier run may have just made a request.
  pace
}

// The largest consolidations have hundreds of thousands of members, which may not fit in the
// client's default of 16 MiB.
const max_reply_bytes = 1 << 28

// Pace does the waiting for Retry-After, so that it also holds back the next docket's request.
const retry = web.Retry {
  first_delay: 1s,
  max_delay: 4s,
  respect_retry_after: false,
  retry_truncated: true,
}

pub fn Server.look_up(self, docket: Docket) -> Answer {
  claim before Server.send_in_turn(_, asked, _) { asked == docket }
  claim if result is :found(stop) { was_received(stop) }

  // It's the server that says a docket is unknown or ambiguous, since those answers are cached.
  claim if result is :missed(:unknown) { got_status(404) }
  claim if result is :missed(:ambiguous) { got_status(409) }

  // The client never makes a further request by itself, which would be out of turn.
  claim before web.Client.send(api, _, request) { sends_once(api) and request.max_redirects == 0 }

  call = web.Request {
    headers: [("accept", "application/json")],
    timeout: 30s,
    max_body: max_reply_bytes,
    truncate_body: true,  // Otherwise an error whose body breaks off would lose its Retry-After.
  }

  result = web.with_retries(call, retry, () => detect_cut(@send_in_turn(docket, call)))
  :response(response) = result else return :missed(:unavailable(result.describe()))

  // `with_retries` doesn't make up a 200, so these are bytes that one of the tries got.
  prove if response.status == 200 { was_sent_back(response) }

  match response.status {
    200 if response.truncated => :missed(:unavailable("its reply is too large"))
    200 => read_reply(response.body)
    404 => :missed(:unknown)
    409 => :missed(:ambiguous)
    else => :missed(:unavailable("it responded with status {response.status}"))
  }
}

fn Server.send_in_turn(self, docket: Docket, call: web.Request) -> web.SendResult {
  claim before web.Client.send(_, _, _) { rate_limit.wait_for_turn returned _ }
  claim web.Client.send.calls.size <= 1
  claim never uses network except [web.Client.send]
  claim if result is :response(response) { was_sent_back(response) }

  // After every request, the limiter is paused for the gap, and for any Retry-After.
  claim after web.Client.send(_, _, _) returned _ { Pace.pause(@gap) called }
  claim if result is :response(response) {
    any Clock.now() returned now {
      if response.retry_after(now) is some(wait) { Pace.pause(wait) called }
    }
  }

  rate_limit.wait_for_turn(Pace) catch _ { return :canceled(none) }
  result = @api.send("/dockets/{docket.court_id()}/{docket.number()}", call)

  // The server counts a request when it arrives, which may be at any time until its reply. So the
  // gap is counted from now.
  Pace.pause(@gap)
  if result is :response(response) and response.retry_after(Clock.now()) is some(wait) {
    if wait >= 10s { Log.line("the lineage server asked for a wait of {wait}") }
    Pace.pause(wait)
  }

  result
}

// A body with no length ends when the connection closes, so only its JSON can show that it broke
// off.
fn detect_cut(take sent: web.SendResult) -> web.SendResult {
  if sent is :response(response)
      and response.status == 200
      and response.maybe_truncated
      and not response.truncated {
    _ = json.parse(response.body) catch _ { return :truncated(200, :ended_early) }
  }

  sent
}

data Reply is Json { docket: Place, records: List<Record> }

fn read_reply(body: [u8]) -> Answer {
  // Every record in the reply counts, and a reply is refused only if it isn't what README.md gives.
  claim if result is :found(stop) { says(body, stop) }
  claim result is :found(_) | :missed(:unreadable(_))
  claim if json.decode<Reply>(body) returns reply {
    (result is :found(_)) == (reply.docket is :docket(_))
  }

  reply = json.decode<Reply>(body) catch e { return :missed(:unreadable("{e}")) }
  :docket(docket) = reply.docket else return :missed(:unreadable("\"docket\" isn't in normal form"))
  :found(Stop { docket, next: records.next_from(reply.docket, reply.records) })
}

// ## The terms of the claims

// The server sent a whole reply for the stop's docket, and all of its records give the stop's move.
pub spec fn was_received(stop: Stop) -> Bool {
  any web.Client.send(_, _, _) returned sent {
    sent is :response(response) and is_whole(response) and says(response.body, stop)
  }
}

// The server sent a whole reply for this docket, and every record in it ends there.
pub spec fn was_shown_to_stay(docket: Docket) -> Bool {
  any web.Client.send(_, _, _) returned sent {
    sent is :response(response)
      and is_whole(response)
      and json.decode<Reply>(response.body) returns reply
      and reply.docket == :docket(docket)
      and every record in reply.records { records.ends_at(record, reply.docket) }
  }
}

spec fn was_sent_back(response: web.Response) -> Bool {
  any web.Client.send(_, _, _) returned sent {
    sent is :response(it)
      and it.status == response.status
      and it.truncated == response.truncated
      and it.body == response.body
  }
}

spec fn got_status(status: u16) -> Bool {
  any web.Client.send(_, _, _) returned sent { sent is :response(it) and it.status == status }
}

spec fn sends_once(api: web.Client) -> Bool {
  api.retry is none and api.network is some(network) and network.reuse is :never
}

spec fn is_whole(response: web.Response) -> Bool {
  response.status == 200 and not response.truncated
}

spec fn says(body: [u8], stop: Stop) -> Bool {
  json.decode<Reply>(body) returns reply
    and reply.docket == :docket(stop.docket)
    and stop.next == records.next_from(reply.docket, reply.records)
}
