#!/usr/bin/env python3
"""Starts the built server with no ADMIN_TOKEN, and with one that's too short. It has to stop before it saves anything."""
import os
import subprocess

env = {name: value for name, value in os.environ.items() if name != "ADMIN_TOKEN"}
os.mkdir("empty")
for token in [{}, {"ADMIN_TOKEN": "x" * 15}]:
    ended = subprocess.run([os.environ["PROGRAM"]], cwd="empty", env={**env, **token}, capture_output=True, timeout=60)
    assert ended.returncode == 2 and b"ADMIN_TOKEN" in ended.stderr, ended
    assert os.listdir("empty") == []
