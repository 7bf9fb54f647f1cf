#!/usr/bin/env python3
"""Cuts logs at every byte. One that's drawn with an unfinished message has to get a warning."""
import codecs
import os
import subprocess

LOG = b"""# A session
1 09:30:00 snapshot 2
order a buy 100 500
  order b sell 102 400

2 09:30:01 add c buy 99 300
3 09:30:02 change c buy 98 350
 # The next names no order, and a message is lost after it.
4 09:30:03 cancel xyz
6 09:30:04 fill a buy 100 250
7 09:30:05 snapshot 0
6 09:30:04 fill a buy 100 250
"""


def draw(log, name):
    with open("log", "wb") as file:
        file.write(log)
    ran = subprocess.run([os.environ["PROGRAM"], "draw", name], input=log, capture_output=True)
    return ran.returncode, ran.stdout, ran.stderr.decode()


def check(log, mark=b""):
    """A missing line feed adds the warning, last, and changes nothing else."""
    lines = log.split(b"\n")
    code, picture, messages = draw(log + b"\n" if lines[-1] else log, "log")
    if code == 0 and lines[-1].strip()[:1] not in (b"", b"#"):
        messages += (
            f"depth: warning: line {len(lines)} has no line break,"
            " so the log may have been cut off\n"
        )
    for name in ("log", "-"):
        drawn = draw(mark + log, name)
        assert drawn == (code, picture, messages), (log[-40:], name, drawn[0], drawn[2])


for size in range(len(LOG) + 1):
    check(LOG[:size])

windows = LOG.replace(b"\n", b"\r\n")
for size in range(len(windows) + 1):
    check(windows[:size], mark=codecs.BOM_UTF8)

# Input is read in pieces, so these end at and around the end of one.
for size in (power + offset for power in (1 << 12, 1 << 16, 1 << 17) for offset in (-1, 0, 1)):
    for log in (LOG, LOG[:-1]):
        check(b"#" * (size - len(log) - 1) + b"\n" + log)
