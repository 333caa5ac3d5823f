"""Runs the built program, $PROGRAM, on the file `day`."""
import math
import os
import resource
import subprocess
from typing import NamedTuple


class Run(NamedTuple):
    roster: str
    dialogue: str
    exit_code: int
    seconds: float  # of processor time


def run(*options, decisions=(), limit=600):
    """Expects a roster within `limit` seconds of processor time, and the exit code that fits it."""
    before = processor_time()
    result = subprocess.run(
        [os.environ["PROGRAM"], "day", *options],
        input="".join(f"{line}\n" for line in decisions),
        capture_output=True,
        text=True,
        preexec_fn=lambda: resource.setrlimit(resource.RLIMIT_CPU, (math.ceil(limit),) * 2),
    )
    seconds = processor_time() - before
    expected = 1 if "\nNot saved\n" in result.stdout else 0
    assert result.returncode == expected, (
        f"{options} ended with {result.returncode} after {seconds:.1f} s: {result.stderr[-1000:]}"
    )
    return Run(result.stdout, result.stderr, result.returncode, seconds)


def usual_seconds():
    """Returns the mean time of a few runs. Limits are multiples of it, to suit any machine."""
    return sum(run().seconds for _ in range(5)) / 5


def processor_time():
    usage = resource.getrusage(resource.RUSAGE_CHILDREN)
    return usage.ru_utime + usage.ru_stime
