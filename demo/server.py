#!/usr/bin/env python3
# A stand-in for the lineage server, with a few made-up cases. Usage: server.py PORT
import http.server
import json
import sys
import urllib.parse

SAMPLE = [
    {"type": "transfer", "date": "1995-03-01", "from": "nysd 1:94-cv-1234", "to": "paed 2:95-cv-88"},
    {"type": "consolidation", "date": "1995-06-01", "lead": "paed 2:91-md-875",
     "members": ["paed 2:95-cv-88", "paed 2:95-cv-89"]},
    {"type": "transfer", "date": "1990-08-14", "from": "mad 1:90-cv-511", "to": "rid 1:90-cv-402"},
    {"type": "remand", "date": "1992-02-03", "from": "rid 1:90-cv-402", "to": "mad 1:90-cv-511"},
]


def index(records):
    """Returns the records that name each docket."""
    by_docket = {}
    for record in records:
        names = [record.get("from"), record.get("to"), record.get("lead"), *record.get("members", [])]
        for name in set(names) - {None}:
            by_docket.setdefault(name, []).append(record)
    return by_docket


def short_names(docket):
    """Returns the docket's name with and without its office and its kind."""
    court, number = docket.split(" ")
    numbers = {number, number.split(":")[-1]}
    numbers |= {f"{each.split('-')[0]}-{each.split('-')[-1]}" for each in numbers}
    return [f"{court} {each}" for each in numbers]


def make_server(port, records, on_request=lambda name: None):
    by_docket = index(records)
    matches = {}
    for docket in by_docket:
        for name in short_names(docket):
            matches.setdefault(name, []).append(docket)

    class Handler(http.server.BaseHTTPRequestHandler):
        def do_GET(self):
            name = urllib.parse.unquote(self.path).removeprefix("/dockets/").replace("/", " ")
            on_request(name)
            match matches.get(name, []):
                case []:
                    self.reply(404, {})
                case [docket]:
                    self.reply(200, {"docket": docket, "records": by_docket[docket]})
                case _:
                    self.reply(409, {})

        def reply(self, status, value):
            body = json.dumps(value).encode()
            self.send_response(status)
            self.send_header("Content-Length", str(len(body)))
            self.end_headers()
            self.wfile.write(body)

        def log_message(self, *_):
            pass

    return http.server.HTTPServer(("127.0.0.1", port), Handler)


if __name__ == "__main__":
    make_server(int(sys.argv[1]), SAMPLE).serve_forever()
