// chase [--cache N] [FILE]
//
// Follows each citation in FILE to its case's current docket. LINEAGE_URL says where the lineage
// server is, and LINEAGE_RATE gives its stated rate.
import cli
import client
import io
import settings
import unicode
import web
import ./chains { Chain, Stop }
import ./citations
import ./dockets { Docket }
import ./lineage
import ./rates { Rate }
import ./recent { Recent }
import ./report { Finding, Tally }

// No request can go round the rate limit.
claim never uses network except [lineage.Server.send_in_turn]

// Each docket in the report, with its move or its lack of one, is what the server's records for it
// say, whether they came just now or from the cache.
claim before report.entry(_, _, finding) { is_from_server(finding) }

// A docket is called current only if a whole reply came for it, with no record of a move out.
claim before report.entry(_, _, finding) {
  if finding is :chain(chain) and chain.end is :current(docket) {
    lineage.was_shown_to_stay(docket)
  }
}

// Follows docket citations, one on each line, to their current dockets. Set LINEAGE_URL to the
// lineage server's address, and LINEAGE_RATE to its stated rate, such as 60/minute.
data Options {
  file: cli.FileOrDash?,       // the citations, if they aren't on standard input
  cache: recent.Limit = 1000,  // keep the records of this many recent dockets
}

Options is cli.Cli { file as "FILE" }

fn read_settings() -> (web.Site, Rate) {
  url = settings.url("LINEAGE_URL") else fail settings.invalid("LINEAGE_URL", "isn't set")
  site = web.site(url) catch e { fail settings.invalid("LINEAGE_URL", "{e}") }
  rate = settings.parsed("LINEAGE_RATE", rates.read, "a rate such as 60/minute")
    else fail settings.invalid("LINEAGE_RATE", "isn't set")
  (site, rate)
}

// A party's name in another encoding doesn't stop the docket from being read.
fn read_lines(file: cli.FileOrDash?) -> List<Text> {
  var lines = List<Text>()
  io.reader_or_stdin(file?.path()).each_line(line => lines.push(line.utf8_lossy()))
  lines
}

fn chase(citation: Str, server: lineage.Server, edit cache: Recent) -> Finding {
  // The finding is about the docket that this citation names, and only an unreadable one has none.
  claim (result is :chain(_)) == (citations.normalize(citation) succeeds)
  claim if result is :chain(chain) {
    citations.normalize(citation) returns cited and chain.begins_at(cited)
  }

  cited = citations.normalize(citation) catch reason { return :unreadable(reason) }
  :chain(follow_with_cache(cited, server, edit cache))
}

fn follow_with_cache(cited: Docket, server: lineage.Server, edit cache: Recent) -> Chain {
  claim result.begins_at(cited)
  claim cache.limit == old cache.limit

  // The chain and the cache get nothing but what the server sends and what the cache had.
  claim every stop in result.stops { chains.was_answered(stop) }
  claim every stop: Stop {
    not (chains.was_answered(stop) or cache.has(stop))
      or lineage.was_received(stop)
      or (old cache).has(stop)
  }

  chains.follow(cited, docket => cache.look_up(docket, missing => server.look_up(missing)))
}

// Each entry is printed as soon as it's known, since a long list takes a while at the server's
// rate.
fn print_report(lines: [Text], server: lineage.Server, cache_limit: recent.Limit) -> Tally {
  // Each line that isn't blank gets one entry, in order, with its own number, words and finding.
  claim before report.entry(number, citation, finding) {
    1 <= number <= lines.size
      and citation == unicode.trim(lines[number - 1])
      and not citation.is_empty()
      and report.entry.calls.size == count_citations(lines[..number - 1])
      and last chase(chased, _, _) returned found
      and chased == citation
      and identical(found, finding)
  }

  claim if succeeds { report.entry.calls.size == count_citations(lines) }

  // Each entry is written once, and then the summary. A write that fails is never passed over.
  claim before io.write_stdout(written) {
    if io.write_stdout.calls.size < count_citations(lines) {
      report.entry.calls.size == io.write_stdout.calls.size + 1
        and last report.entry returned entry
        and written == entry.bytes
    } else {
      last report.Tally.summary returned summary and written == summary.bytes
    }
  }

  claim if succeeds {
    io.write_stdout.calls.size == count_citations(lines) + 1 and io.write_stdout never failed
  }

  // The tally has a cyclic or unresolved citation just when one of the findings isn't current.
  claim if succeeds {
    (result.cyclic + result.unresolved == 0) == all_are_current()
  }

  // The cache has the limit that was asked for.
  claim before chase(_, _, cache) { cache.limit == cache_limit }

  var cache = Recent.new(cache_limit), tally = Tally {}
  for index, line in lines {
    invariant every stop: Stop {
      if cache.has(stop) { lineage.was_received(stop) }
    }

    invariant report.entry.calls.size == count_citations(lines[..index])
    invariant io.write_stdout.calls.size == report.entry.calls.size

    invariant tally.cyclic >= 0 and tally.unresolved >= 0
    invariant (tally.cyclic + tally.unresolved == 0) == all_are_current()
    invariant cache.limit == cache_limit

    citation = unicode.trim(line)
    if citation.is_empty() { continue }
    finding = chase(citation, server, edit cache)
    io.write_stdout(report.entry(index + 1, citation, finding))
    tally.add(finding)
  }

  io.write_stdout(tally.summary())
  tally
}

fn main() -> u8 {
  // Once the report is written, the exit code is 0 if every citation is current, and otherwise 1.
  claim if print_report returned _ {
    result == if all_are_current() { 0 } else { 1 }
  }

  claim if print_report failed _ { result == 3 }

  options = cli.read<Options>("chase") catch e { return cli.report(e) }
  (site, rate) = read_settings() catch e { return io.report(2, "chase: {e}") }
  lines = read_lines(options.file) catch e { return io.report(2, "chase: {e}") }

  // The pool is quiet because the report says why a request failed.
  with Http = client.new_pool(quiet: true), lineage.Pace = lineage.new_pace(rate) {
    tally = print_report(lines, lineage.Server.new(site, rate), options.cache) catch e {
      return io.report(3, "chase: the report is incomplete: {e}")
    }

    if tally.cyclic + tally.unresolved == 0 { 0 } else { 1 }
  }
}

// ## The terms of the claims

spec fn is_from_server(finding: Finding) -> Bool {
  if finding is :chain(chain) {
    every stop in chain.stops { lineage.was_received(stop) }
  } else {
    true
  }
}

spec fn count_citations(lines: [Text]) -> Int {
  lines.count(line => not unicode.trim(line).is_empty())
}

spec fn all_are_current() -> Bool {
  every chase(_, _, _) returned finding { finding is :chain(chain) and chain.end is :current(_) }
}
