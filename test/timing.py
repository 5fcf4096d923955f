"""Helps the scripts that check how long the built program, $PROGRAM, takes."""
import os
import resource
import subprocess
import sys
from math import ceil


def write(name, header, rows):
    with open(name, "w") as file:
        file.write(f"{header}\n")
        file.writelines(f"{row}\n" for row in rows)


def run(args, max_seconds=600):
    """Returns what was printed, and the processor time, which a busy machine hardly changes."""
    def used():
        usage = resource.getrusage(resource.RUSAGE_CHILDREN)
        return usage.ru_utime + usage.ru_stime

    start = used()
    done = subprocess.run(
        [os.environ["PROGRAM"], *args.split()],
        capture_output=True,
        preexec_fn=lambda: resource.setrlimit(resource.RLIMIT_CPU, (max_seconds, max_seconds)),
    )
    seconds = used() - start
    if done.returncode != 0:
        sys.exit(f"{args}: ended with {done.returncode} after {seconds:.1f} s, of {max_seconds} allowed")
    print(f"{seconds:.1f} s: {args}")
    return (done.stdout, done.stderr), seconds


def run_about_as_fast(args, usual_seconds):
    """Returns what was printed. The run may take three times as long as usual, and two seconds more."""
    return run(args, ceil(3 * usual_seconds + 2))[0]
