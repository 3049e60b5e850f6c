# Transferred Case Chaser

`chase` takes a list of old federal docket citations, follows each through the transfers, remands and consolidations on a lineage server, and reports the case's current docket.

## Running it

Build it, start the stand-in server with its made-up cases, and chase the sample citations:

    stet release -o out/chase
    timeout 60 python3 demo/server.py 8750 &
    LINEAGE_URL=http://127.0.0.1:8750 LINEAGE_RATE=10/s out/chase demo/citations.txt

```
line 1: Doe v. Acme Corp., No. 94 Civ. 1234 (JSR), 1995 WL 12345, at *2 (S.D.N.Y. Jan. 9, 1995)
  nysd 1:94-cv-1234 (transferred 1995-03-01)
  paed 2:95-cv-88 (consolidated 1995-06-01)
  paed 2:91-md-875
  current: paed 2:91-md-875

line 2: D. Mass. Civ. A. No. 90-0511
  mad 1:90-cv-511 (transferred 1990-08-14)
  rid 1:90-cv-402 (remanded 1992-02-03)
  cyclic: returns to mad 1:90-cv-511

line 3: N.D. Cal. C-98-77
  unresolved: the server doesn't know cand 98-cv-77

3 citations: 1 current, 1 cyclic, 1 unresolved
```

- The file has one citation on each line. With no file, `chase` reads standard input.
- `LINEAGE_URL` is the server's address, and `LINEAGE_RATE` its stated rate, such as `60/minute` or `100/15m`. Both are required.
- `--cache N` keeps the records of the N most recently used dockets. The default is 1,000.
- The exit code is 0 if every citation has a current docket, 1 if any is cyclic or unresolved, 2 for a wrong option, setting or file, and 3 if the report couldn't be written.

A citation is normalized to the court's PACER id and `office:year-kind-serial`, leaving out an office or a kind that it doesn't give. So `No. 2:91-cv-00012-ER (E.D. Pa.)` is `paed 2:91-cv-12`, `No. 03-5123 (2d Cir.)` is `ca2 03-5123`, and `MDL No. 875` is `jpml mdl-875`.

## The lineage server

`chase` sends `GET /dockets/{court}/{number}`, with the number percent-encoded. The server responds with 404 if it knows no such docket, with 409 if a number without its office or kind matches several, or with 200 and this:

```json
{"docket": "paed 2:95-cv-88", "records": [
  {"type": "transfer", "date": "1995-03-01", "from": "nysd 1:94-cv-1234", "to": "paed 2:95-cv-88"},
  {"type": "consolidation", "date": "1995-06-01", "lead": "paed 2:91-md-875", "members": ["paed 2:95-cv-88"]},
  {"type": "remand", "date": "1999-01-04", "from": "paed 2:95-cv-88", "to": "nysd 1:99-cv-7"}
]}
```

`docket` is the docket's full name in normal form, and every record has to name it that way.

## What's proved, and what's tested

The numbers are those of the rules in NOTES.md. None of them relies on a check at run time. The proofs take the claims of Stet's own libraries as given.

| Rule | Proved | Only tested |
|-|-|-|
| 1. Cycles | No chain visits a docket twice, and one that would return to a docket is reported as a cycle that names it. A chain begins at the cited docket, and each later one is the docket that the move before it named. A short number is never completed to another court, year, serial, office or kind. | That a short number is accepted for its full one, so that a return under the shorter name is called a cycle too. |
| 2. Normalizing | Normalizing a citation twice gives the same court and docket as normalizing it once. | That a loose citation is read as the docket that its author meant, and that a doubtful one is refused. NOTES.md lists forms that can still be misread. |
| 3. Consolidations | The move that's taken from a docket's records is its latest move out, and a consolidation is followed to its lead case, never to a member case. | That the server's JSON is read into the right fields. |
| 4. The rate | Every request first waits for the rate limiter, and the HTTP client is set not to retry, redirect or reuse a connection. After each request the limiter is paused for the gap, and for a response's Retry-After. The gap that's worked out from the rate is long enough. | Reading the rate and the length of a Retry-After, which requests are retried, and that the pauses really keep requests under the rate. That's tried against a scripted server that's slow, busy or drops connections, and on a real socket. |
| 5. Current dockets | A docket is reported as current only if the server sent a whole 200 reply for it in this run, and no record in that reply takes the case away. Every move in a chain comes from all the records of such a reply, whether it was just fetched or was cached. A chain that reaches a docket with no move out ends there as current, and one is unresolved only for the reason that it gives. | That the server's JSON is read into the right fields, that the right address is asked for, that a good reply is never taken for a failed request, and what any other status or a lost request counts as. |
| 6. Entries and the cache | Every line that isn't blank gets exactly one entry, in order, made from its own number, text and chain, unless the report can't be written. The cache never has more dockets than its limit, and never gives one docket another's answer. | Splitting the input into lines, that `--cache` sets the limit, and that the cache keeps the most recent dockets and forgets faults. |
| The exit code | Once the report is written, it's 0 if every citation is current and otherwise 1. It's 3 if a write fails. | Exit code 2. |

The proofs stop at the values that an entry is made from, so the words of the entries and the summary are only tested. For that, the whole report and the exit code are compared with a plain model's (src/model.tests), on generated records, lists and cache sizes. Nothing can check that the server's records are complete, or that they haven't changed since they were fetched earlier in the run.
