"""Runs the built program for the scripts in this folder."""
import os
import resource
import subprocess

PROGRAM = os.environ["PROGRAM"]


def attempt(book, command, lines=()):
    """Gives the command these lines as its input, and returns how it ended."""
    return subprocess.run([PROGRAM, book, *command.split()], capture_output=True, text=True,
                          input="".join(f"{line}\n" for line in lines))


def run(book, command, lines=()):
    """Returns the lines that the command printed. It has to succeed."""
    done = attempt(book, command, lines)
    assert done.returncode == 0, f"{book} {command} exited with {done.returncode}: {done.stderr}"
    return done.stdout.splitlines()


def run_timed(book, command, lines=()):
    """Also returns its seconds of processor time, which a busy disk doesn't change."""
    start = cpu_seconds()
    printed = run(book, command, lines)
    return printed, cpu_seconds() - start


def cpu_seconds():
    used = resource.getrusage(resource.RUSAGE_CHILDREN)
    return used.ru_utime + used.ru_stime
