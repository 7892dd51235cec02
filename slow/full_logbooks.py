#!/usr/bin/env python3
"""Times a SEEK that tries 200 full logbooks. It takes about a minute, so the gate doesn't run it.

    stet build && PROGRAM=tmp/main PORT=7000 slow/full_logbooks.py
"""
import os
import pathlib
import sys
import tempfile

sys.path.insert(0, str(pathlib.Path(__file__).parent.parent / "test"))
from run import seek_in_crowd, start_relay

with tempfile.TemporaryDirectory() as data:
    os.environ["DATA"] = data
    relay = start_relay()
    try:
        seek_in_crowd(range(201), 1000)
    finally:
        relay.kill()
        relay.wait()
