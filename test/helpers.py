"""Starts the built program, $PROGRAM, and makes archives for it. The scripts import this."""
import os
import subprocess
import time
from typing import NamedTuple


def stay_on_one_core(choose):
    """The program and its Rust half take turns. On separate cores, waking each other can take ten
    times as long as the work, and swamp the times that the scripts compare. The scripts run side by
    side, so each should `choose` a different core from the set."""
    if hasattr(os, "sched_setaffinity"):
        os.sched_setaffinity(0, {choose(os.sched_getaffinity(0))})


class Run(NamedTuple):
    exit_code: int
    stdout: str
    stderr: str
    seconds: float


def run(command, text, *options):
    """Runs a command with the text as its standard input."""
    arguments = [os.environ["PROGRAM"], command, "-", *options]
    stdin = text.encode()
    start = time.monotonic()
    done = subprocess.run(arguments, input=stdin, capture_output=True)
    seconds = time.monotonic() - start
    return Run(done.returncode, done.stdout.decode(), done.stderr.decode(), seconds)


def expect_success(done):
    assert (done.exit_code, done.stderr) == (0, ""), (done.exit_code, done.stderr)
    return done


def encode(source):
    return expect_success(run("encode", source)).stdout


def archive_of(nodes):
    lines = "".join(f"{number} {node}\n" for number, node in enumerate(nodes))
    return f"nameless 1\n{lines}theorem t {len(nodes) - 1}\nend\n"
