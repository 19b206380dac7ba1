#!/usr/bin/env python3
"""Runs the example in README.md as it's shown, apart from the program's path and its port."""
import os
import re
import shlex
import subprocess

with open(os.path.join(os.path.dirname(__file__), "..", "README.md"), encoding="utf-8") as readme:
    text = readme.read().replace("7400", os.environ["PORT"])
start, session, replies = re.findall(r"^```\w+\n(.*?)^```", text, re.DOTALL | re.MULTILINE)

start = start.replace("tmp/main", f"exec {shlex.quote(os.environ['PROGRAM'])}")
with subprocess.Popen(["bash", "-c", start], stdout=subprocess.PIPE) as server:
    try:
        assert server.stdout.readline().startswith(b"listening")
        printed = subprocess.check_output(["bash", "-c", session], text=True, timeout=60)
        assert printed == replies, printed
    finally:
        server.terminate()
