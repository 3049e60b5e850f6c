#!/usr/bin/env python3
# Runs the built program, $PROGRAM, against the demo's server over a real socket.
import os
import pathlib
import subprocess
import sys
import threading
import time

sys.dont_write_bytecode = True
project = pathlib.Path(__file__).resolve().parent.parent
sys.path.insert(0, str(project / "demo"))
import server


def chase(records, citations, rate):
    """Returns the finished run, and the time at which each request arrived."""
    arrivals = []
    lineage = server.make_server(0, records, lambda _: arrivals.append(time.monotonic()))
    threading.Thread(target=lineage.serve_forever, daemon=True).start()
    settings = {"LINEAGE_URL": f"http://127.0.0.1:{lineage.server_port}", "LINEAGE_RATE": rate}
    run = subprocess.run([os.environ["PROGRAM"]], input=citations, env={**os.environ, **settings},
                         capture_output=True, text=True, timeout=300)
    lineage.shutdown()
    assert run.stderr == "", run.stderr
    return run, arrivals


def transfer(origin, destination):
    return {"type": "transfer", "date": "1995-03-01", "from": origin, "to": destination}


# The demo prints what README.md shows.
run, _ = chase(server.SAMPLE, (project / "demo/citations.txt").read_text(), "10/s")
assert run.returncode == 1 and f"```\n{run.stdout}```" in (project / "README.md").read_text(), run.stdout

# A thousand citations pass through three consolidations. Each docket is fetched once, within the rate.
records = [transfer(f"nysd 1:94-cv-{n}", f"paed 2:95-cv-{n}") for n in range(1000)]
records += [{"type": "consolidation", "date": "1996-01-02", "lead": f"paed 2:91-md-{lead}",
             "members": [f"paed 2:95-cv-{n}" for n in range(lead, 1000, 3)]} for lead in range(3)]
run, arrivals = chase(records, "".join(f"94 Civ. {n} (S.D.N.Y.)\n" for n in range(1000)), "50/100ms")
currents = [line for line in run.stdout.splitlines() if line.startswith("  current")]
assert run.returncode == 0 and currents == [f"  current: paed 2:91-md-{n % 3}" for n in range(1000)]
assert len(arrivals) == 2003, len(arrivals)
assert all(later - earlier >= 0.1 for earlier, later in zip(arrivals, arrivals[50:]))

# A cycle that's longer than the cache is still found.
ring = [transfer(f"mad 1:90-cv-{n}", f"mad 1:90-cv-{(n + 1) % 1500}") for n in range(1500)]
run, arrivals = chase(ring, "D. Mass. 90-7", "10000/s")
assert "  cyclic: returns to mad 1:90-cv-7\n" in run.stdout and len(arrivals) == 1500

# A consolidation with 400,000 members can be read.
members = [f"flnd 7:20-cv-{n}" for n in range(400_000)]
huge = {"type": "consolidation", "date": "2020-01-02", "lead": "flnd 3:19-md-2885", "members": members}
run, _ = chase([huge], "N.D. Fla. 20-cv-399999", "10/s")
assert "  current: flnd 3:19-md-2885\n" in run.stdout, run.stdout

# A reply of over 256 MiB is a failed request, and isn't asked for again.
padded = {**transfer("mad 1:90-cv-1", "mad 1:90-cv-2"), "note": "x" * (1 << 28)}
run, arrivals = chase([padded], "D. Mass. 90-1", "10/s")
assert "no records for mad 90-1: its reply is too large\n" in run.stdout and len(arrivals) == 1, run.stdout

# A line of several megabytes doesn't hang the program.
run, _ = chase([], "No. 94 Civ. (S.D.N.Y. " * 100_000 + "x" * 1_000_000, "10/s")
assert run.stdout.endswith("1 citation: 0 current, 0 cyclic, 1 unresolved\n")
