#!/usr/bin/env python3
"""Plants each bug in a copy of the project, and expects the sweeps in test/run.sh to notice it.

Run it after changing the workload, the checker or those sweeps. It exits with 1 if one is missed.
"""
import os
import shutil
import subprocess
import sys
import tempfile
from pathlib import Path

PROJECT = Path(__file__).resolve().parent.parent

# What goes wrong, the file in src/protocol, the right text and the wrong text.
BUGS = [
    ("a message from an old epoch is accepted", "replica.stet",
     "message.epoch != @view.epoch", "message.epoch > @view.epoch"),
    ("acknowledgments carry over to a new view", "replica.stet",
     "  @view = view\n  @acknowledged_by.clear()\n", "  @view = view\n"),
    ("any validation makes a copy valid", "replica.stet",
     "if stamp == @held.stamp { @make_valid() }", "if stamp <= @held.stamp { @make_valid() }"),
    ("a member is removed a moment early", "membership.stet",
     "now < @expiries[member]", "now + 2ms < @expiries[member]"),
    ("a newcomer serves as soon as it has a lease", "node.stet",
     "@lease_until and not @is_removed and @has_caught_up()", "@lease_until and not @is_removed"),
    ("a newcomer counts itself caught up as soon as it's admitted", "node.stet",
     "{ @stage = :catching_up }", "{ @stage = :caught_up }"),
    ("a node that's catching up is a donor", "node.stet",
     "@has_caught_up() and @view.members.has(newcomer)", "@view.members.has(newcomer)"),
    ("a donor needn't know of the newcomer", "node.stet",
     "@has_caught_up() and @view.members.has(newcomer)", "@has_caught_up()"),
    ("an unreadable copy arrives readable", "replica.stet",
     "if source.is_valid and source.version", "if source.version"),
]


def is_noticed(file, right, wrong):
    with tempfile.TemporaryDirectory() as folder:
        copy = Path(folder)
        shutil.copytree(PROJECT / "src", copy / "src")
        shutil.copy(PROJECT / "package.stet", copy)
        for tests in copy.glob("src/**/*.tests"):
            tests.unlink()

        source = copy / "src/protocol" / file
        text = source.read_text()
        assert text.count(right) == 1, f"{file} should have this once: {right}"
        source.write_text(text.replace(right, wrong))

        subprocess.run(["stet", "build"], cwd=copy, check=True, capture_output=True)
        sweeps = subprocess.run([PROJECT / "test/run.sh"], cwd=copy, capture_output=True, text=True,
                                env={**os.environ, "PROGRAM": str(copy / "tmp/main")})
        return sweeps.returncode == 1 and "FAILED" in sweeps.stdout


missed = 0
for title, *change in BUGS:
    noticed = is_noticed(*change)
    missed += not noticed
    print("noticed" if noticed else "MISSED ", title)

sys.exit(1 if missed else 0)
