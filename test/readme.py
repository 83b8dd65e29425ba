#!/usr/bin/env python3
"""Runs README.md's example in bash, and checks that it prints the lines that README.md says to look
for. The test runner sets PROGRAM and PORT."""
import os
import re
import subprocess
import textwrap
from pathlib import Path

PORT = os.environ["PORT"]

readme = (Path(__file__).resolve().parent.parent / "README.md").read_text()
example = readme.split("## An example\n")[1].split("\n## ")[0]
blocks = [textwrap.dedent(it) for it in re.findall(r"(?m)(?:^    .*\n)+", example)]
helpers, set_up, first_lines, accept, second_lines = blocks

server = subprocess.Popen(
    [os.environ["PROGRAM"], "--listen", f"127.0.0.1:{PORT}", "--data", "data"],
    env={**os.environ, "SUPERVISOR_TOKENS": "sam:change-this-token"},
    stdout=subprocess.PIPE,
)
try:
    assert server.stdout.readline().startswith(b"listening")
    script = helpers.replace("/7000", f"/{PORT}") + set_up + accept
    printed = subprocess.run(["bash", "-c", script], capture_output=True, text=True, timeout=60)
finally:
    server.terminate()
    assert server.wait(30) == 0

assert printed.stderr == "" and "ERR" not in printed.stdout, printed
_, first, second = printed.stdout.split("BOARD at=")
for board, lines in [(first, first_lines), (second, second_lines)]:
    assert set(lines.splitlines()) <= set(board.splitlines()), board
assert "\nTAKEN 1 " in second and "SUGGEST" not in second, second
