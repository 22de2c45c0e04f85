#!/usr/bin/env python3
# Input that breaks off after some good lines is an error, and not a shorter clip.
import os, socket, subprocess

writer, reader = socket.socketpair()
writer.sendall(b"0\n40\n80\n")

# Closing a socket that has bytes left to read resets it, so the read after those lines fails.
reader.sendall(b"unread")
writer.close()

run = subprocess.run([os.environ["PROGRAM"]], stdin=reader, capture_output=True, text=True)
assert (run.returncode, run.stdout) == (2, ""), run
assert run.stderr.startswith('framerate: "standard input": '), run
