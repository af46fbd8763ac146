#!/usr/bin/env python3
"""Runs the first example in README.md, changing only the program's path and the port."""
import os
import pathlib
import re
import subprocess

from harness import PORT

README = (pathlib.Path(__file__).parent.parent / "README.md").read_text()


def code_block(language):
    return re.search(f"```{language}\n(.*?)```", README, re.DOTALL)[1].replace("7400", str(PORT))


build, start = code_block("sh").splitlines()
assert build == "stet build"
session = code_block("bash")

command = "exec env " + start.replace("tmp/main", '"$PROGRAM"')
with subprocess.Popen(command, shell=True, env={**os.environ, "TMPDIR": "."}, stdout=subprocess.PIPE) as server:
    try:
        assert server.stdout.readline().startswith(b"listening on ")
        shown = subprocess.run(["bash", "-c", session], capture_output=True, text=True, timeout=60)
    finally:
        server.kill()

assert (shown.stdout.splitlines(), shown.stderr) == (re.findall("# (.*)", session), ""), shown
