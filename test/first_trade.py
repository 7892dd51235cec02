#!/usr/bin/env python3
"""Runs README.md's first trade in bash, and checks that it prints what its comments show."""
import os
import pathlib
import re
import subprocess
import time

readme = (pathlib.Path(__file__).parent.parent / "README.md").read_text()
start, trade = re.findall(r"```bash\n(.*?)```", readme.replace("7000", os.environ["PORT"]), re.S)

# Offers lapse at midnight in UTC, so don't run across it.
while time.strftime("%H:%M", time.gmtime()) >= "23:59":
    time.sleep(1)

# The relay is built already. A reader would wait for it to say that it's listening.
script = f"""
stet() {{ :; }}
trap 'kill $!' EXIT
{start.replace("tmp/main", '"$PROGRAM"')}
read -t 60
{trade}
"""
with subprocess.Popen(
    ["bash", "-c", script],
    env={**os.environ, "TMPDIR": os.getcwd()},
    stdin=subprocess.PIPE,
    stdout=subprocess.PIPE,
    text=True,
) as shell:
    assert shell.stdout.readline() == f"listening on 127.0.0.1:{os.environ['PORT']}\n"
    print(file=shell.stdin, flush=True)
    printed = shell.stdout.read().splitlines()

shown = re.findall(r"^# (.*)", trade.replace("$TODAY", time.strftime("%Y-%m-%d", time.gmtime())), re.M)
assert shown and printed == shown, printed
