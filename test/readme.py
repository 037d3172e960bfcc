#!/usr/bin/env python3
"""Runs README.md's first run as it's written, and expects the output that it shows."""
import os
import re
import signal
import subprocess
from pathlib import Path

PROJECT = Path(__file__).resolve().parent.parent


def blocks(language):
    readme = (PROJECT / "README.md").read_text()
    return "".join(re.findall(rf"^```{language}\n(.*?)^```", readme, re.MULTILINE | re.DOTALL))


def without_times(text):
    return re.sub(r"\d{4}-\d\d-\d\d \d\d:\d\d UTC", "TIME", text)


os.mkdir("tmp")
os.symlink(os.environ["PROGRAM"], "tmp/main")
os.symlink(PROJECT / "demo", "demo")
shell = subprocess.Popen(["sh", "-euc", blocks("sh") + "wait"], stdout=subprocess.PIPE, text=True,
                         env=dict(os.environ, TMPDIR=os.getcwd()), start_new_session=True)
try:
    printed, _ = shell.communicate(timeout=100)
finally:
    if shell.returncode != 0:
        os.killpg(shell.pid, signal.SIGKILL)

assert shell.returncode == 0
assert "PACKING LIST" in printed and without_times(printed) == without_times(blocks("text")), printed
