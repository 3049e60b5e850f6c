// The client of the lineage server, whose API is in README.md.
import json { Json }
import web
import ./chains { Answer, Stop }
import ./dockets { Docket }
import ./records { Place, Record }

pub type Server { api: web.Client }

pub fn Server.new(site: web.Site) -> Server { Server { api: web.Client { site } } }

// The largest consolidations have hundreds of thousands of members, which may not fit in the
// client's default of 16 MiB.
const max_reply_bytes = 1 << 28

pub fn Server.look_up(self, docket: Docket) -> Answer {
  call = web.Request { headers: [("accept", "application/json")], max_body: max_reply_bytes }
  result = @api.send("/dockets/{docket.court_id()}/{docket.number()}", call)
  :response(response) = result else return :missed(:unavailable(result.describe()))

  match response.status {
    200 => read_reply(response.body)
    404 => :missed(:unknown)
    409 => :missed(:ambiguous)
    else => :missed(:unavailable("it responded with status {response.status}"))
  }
}

data Reply is Json { docket: Place, records: List<Record> }

fn read_reply(body: [u8]) -> Answer {
  reply = json.decode<Reply>(body) catch e { return :missed(:unreadable("{e}")) }
  :docket(docket) = reply.docket else return :missed(:unreadable("\"docket\" isn't in normal form"))
  :found(Stop { docket, next: records.next_from(reply.docket, reply.records) })
}
