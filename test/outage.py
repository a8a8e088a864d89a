#!/usr/bin/env python3
"""Thins an outage of huge (sparse) dumps with the built program, and audits the folder itself."""
import collections
import json
import os
import random
import subprocess
import sys

CRASHES = int(sys.argv[1]) if len(sys.argv) > 1 else 3000
RARE_BUGS = 40
BUDGET = 300 * 10**9
LIBC_SOURCES = {"__GI_raise": "../sysdeps/posix/raise.c", "abort": "./stdlib/abort.c"}
rng = random.Random(1)


def write_crash(number):
    """Writes one crash in gdb's format. All but three crashes of each rare bug are bug 0's."""
    bug = number % RARE_BUGS + 1 if number < 3 * RARE_BUGS else 0
    machine = f"web-{rng.randrange(20)}"
    time = f"2027-01-{rng.randrange(1, 8):02}T{rng.randrange(24):02}:{rng.randrange(60):02}:00Z"
    build = f"4.{rng.randrange(4)}"
    calls = ["__GI_raise", "abort"][: rng.randrange(3)] + [f"bug{bug}"]
    calls += ["walk", "visit"] * rng.randrange(1, 30) + ["serve", "main", "_start"]
    path = f"{machine}/core.{number}"
    os.makedirs(f"dumps/{machine}", exist_ok=True)
    with open(f"dumps/{path}", "wb") as dump:
        dump.truncate(rng.randrange(10**9, 2 * 10**9))
    with open(f"dumps/{path}.stack", "w") as stack:
        stack.write(f"build: {build}\nmachine: {machine}\ntime: {time}\n")
        for depth, call in enumerate(calls):
            position = f"{LIBC_SOURCES.get(call, 'app.c')}:{depth}"
            stack.write(f"#{depth}  {rng.getrandbits(47):#018x} in {call} (p=0x1) at {position}\n")
    return dict(name=f"core.{number}", path=path, bug=bug, time=time, build=build)


def files():
    return {os.path.join(top, name) for top, _, names in os.walk("dumps") for name in names}


def thinner(command, *options):
    arguments = [command, "dumps", *options, "--incidents", "incidents.csv"]
    return subprocess.run([os.environ["PROGRAM"], *arguments], capture_output=True, text=True)


def audit():
    """Checks the rules against the files, and returns the kept crashes of each bug."""
    on_disk = files()
    homes = {os.path.basename(path): path for path in on_disk}
    with open("dumps/failures/ledger.jsonl") as ledger:
        summaries = [line["path"] for line in map(json.loads, ledger) if line["type"] == "removed"]
    kept = [crash for crash in crashes if crash["name"] in homes]
    assert sorted(summaries + [c["path"] for c in kept]) == sorted(c["path"] for c in crashes)
    assert len(on_disk) == 2 * len(kept) + 1
    assert all(crash in kept for crash in cited)

    by_bug = collections.defaultdict(list)
    for crash in kept:
        by_bug[crash["bug"]].append(crash)
    for bug in range(RARE_BUGS + 1):
        assert min(c["time"] for c in by_bug[bug]) == min(c["time"] for c in crashes if c["bug"] == bug)
        folders = {homes[crash["name"]].split("/")[2] for crash in by_bug[bug]}
        assert len(folders) == 1 and folders.pop().endswith(f"-bug{bug}")
    return by_bug


crashes = [write_crash(number) for number in range(CRASHES)]
cited = crashes[-5:]
with open("incidents.csv", "w") as incidents:
    incidents.write("incident,status,dump\n")
    incidents.writelines(f"INC-1,open,/var/crash/{crash['path']}\n" for crash in cited)

before = files()
preview = thinner("plan", f"--budget={BUDGET}B")
assert preview.returncode == 0 and files() == before, preview.stderr
applied = thinner("apply", f"--budget={BUDGET}B")
assert applied.returncode == 0, applied.stderr
assert applied.stdout.splitlines()[:-1] == preview.stdout.splitlines()[:-1]

by_bug = audit()
used = sum(os.path.getsize(path) for path in files() if not path.endswith("ledger.jsonl"))
assert BUDGET - 2 * 10**9 < used <= BUDGET
assert all(len(by_bug[bug]) == 3 for bug in range(1, RARE_BUGS + 1))
assert len({crash["build"] for crash in by_bug[0]}) == 4
assert len({crash["path"].split("/")[0] for crash in by_bug[0]}) == 20
assert len({crash["time"][:10] for crash in by_bug[0]}) == 7

squeezed = thinner("apply", "--budget=1GB")
assert squeezed.returncode == 3 and "OVER BUDGET" in squeezed.stdout, squeezed.stderr
by_bug = audit()
assert all(len(by_bug[bug]) == 1 for bug in range(1, RARE_BUGS + 1))

# A second outage is previewed, and more dumps arrive before its plan is applied.
crashes += [write_crash(number) for number in range(CRASHES, 2 * CRASHES)]
preview = thinner("plan", f"--budget={BUDGET}B", "--save", "outage.plan")
assert preview.returncode == 0, preview.stderr
rows = [line.split() for line in preview.stdout.splitlines() if line.startswith("  remove ")]
doomed = {os.path.basename(row[-1]) for row in rows}
late = [write_crash(number) for number in range(2 * CRASHES, 2 * CRASHES + 60)]
before = {os.path.basename(path) for path in files()}
for removals in len(doomed), 0:
    applied = thinner("apply", "--plan", "outage.plan")
    assert applied.returncode == 3 and applied.stdout.startswith("Left in place: 60 dumps"), applied
    assert f"{2 * CRASHES + 60:,} crashes seen" in applied.stdout
    assert f"Remove {removals:,} dumps" in applied.stdout
    lost = before - {os.path.basename(path) for path in files()}
    assert lost == doomed | {f"{name}.stack" for name in doomed}
    assert all(os.path.exists(f"dumps/{crash['path']}") for crash in late)

crashes += late
assert thinner("apply", f"--budget={BUDGET}B").returncode == 0
audit()
assert thinner("apply", "--plan", "outage.plan").returncode == 5

# In a third outage a build is retired. Its room goes to the others, and its filed samples go too.
crashes += [write_crash(number) for number in range(len(crashes), len(crashes) + CRASHES)]
applied = thinner("apply", f"--budget={BUDGET}B", "--retire-build", "4.2")
assert applied.returncode == 0, applied.stderr
for kept in audit().values():
    earliest = min(kept, key=lambda crash: (crash["time"], crash["path"]))
    assert all(crash["build"] != "4.2" or crash == earliest or crash in cited for crash in kept)
used = sum(os.path.getsize(path) for path in files() if not path.endswith("ledger.jsonl"))
assert BUDGET - 2 * 10**9 < used <= BUDGET
