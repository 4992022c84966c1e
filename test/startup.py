#!/usr/bin/env python3
"""Checks the exit code of a built server that can't start."""
import os
import socket
import subprocess

PORT = int(os.environ["PORT"])
LISTEN = ["--listen", f"127.0.0.1:{PORT}"]


def exit_code(*options):
    return subprocess.run([os.environ["PROGRAM"], *options], capture_output=True, timeout=60).returncode


assert exit_code() == 2
assert exit_code(*LISTEN, "--move-time", "500ms") == 2
with socket.create_server(("127.0.0.1", PORT)):
    assert exit_code(*LISTEN) == 1
