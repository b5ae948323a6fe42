"""Starts the built program, $PROGRAM, and makes archives for it. The scripts import this."""
import os
import subprocess
import time
from typing import NamedTuple


def stay_on_one_core(choose):
    """The program and its Rust half take turns. On separate cores, waking each other can take ten
    times as long as the work, and swamp the times that the scripts compare. The scripts run side by
    side, so each should `choose` a different core from the set."""
    if hasattr(os, "sched_setaffinity"):
        os.sched_setaffinity(0, {choose(os.sched_getaffinity(0))})


class Run(NamedTuple):
    exit_code: int
    stdout: str
    stderr: str
    seconds: float


def run(command, text, *options):
    """Runs a command with the text as its standard input."""
    arguments = [os.environ["PROGRAM"], command, "-", *options]
    stdin = text.encode()
    start = time.monotonic()
    done = subprocess.run(arguments, input=stdin, capture_output=True)
    seconds = time.monotonic() - start
    return Run(done.returncode, done.stdout.decode(), done.stderr.decode(), seconds)


def expect_success(done):
    assert (done.exit_code, done.stderr) == (0, ""), (done.exit_code, done.stderr)
    return done


def encode(source):
    return expect_success(run("encode", source)).stdout


class Nodes:
    """Builds an archive. Each method that adds nodes returns the number of its outermost one."""

    def __init__(self):
        self.lines = []

    def add(self, *words):
        number = len(self.lines)
        self.lines.append(" ".join(map(str, [number, *words])) + "\n")
        return number

    def doubled(self, leaf, times):
        """Adds a sum in which the leaf is used 2 ** times times."""
        total = leaf
        for _ in range(times):
            total = self.add("add", total, total)
        return total

    def huge_sum(self, leaf):
        """Adds a sum in which the leaf is used 196,608 times. If that has three symbols, the sum
        has nearly 800,000."""
        third = self.doubled(leaf, 16)
        return self.add("add", self.doubled(third, 1), third)

    def forall(self, hints, sort, body):
        """Adds a binder around the body for each hint, with the first outermost."""
        for hint in reversed(hints):
            body = self.add("forall", hint, sort, body)
        return body

    def archive(self, statement):
        return f"nameless 1\n{''.join(self.lines)}theorem t {statement}\nend\n"
