"""Runs the built program, $PROGRAM, on the files in the current folder."""
import math
import os
import resource
import subprocess


def run(command, *options):
    return subprocess.check_output([os.environ["PROGRAM"], command, ".", *options], text=True)


def run_within(seconds, command, *options):
    """Returns the output and the processor time, which hardly depends on what else is running."""
    limit = math.ceil(seconds)
    before = sum(resource.getrusage(resource.RUSAGE_CHILDREN)[:2])
    ran = subprocess.run(
        [os.environ["PROGRAM"], command, ".", *options], stdout=subprocess.PIPE, text=True,
        preexec_fn=lambda: resource.setrlimit(resource.RLIMIT_CPU, (limit, limit)))
    assert ran.returncode == 0, f"{command} {' '.join(options)} failed, or took over {limit} s"
    return ran.stdout, sum(resource.getrusage(resource.RUSAGE_CHILDREN)[:2]) - before
