#!/usr/bin/env python3
# A reply that was sent in time must count, even if the server only gets to it after its deadline,
# and behind other traffic. The server is paused here, as a busy machine might pause it.
import json
import os
import signal
import socket
import subprocess
import time
from concurrent.futures import ThreadPoolExecutor
from itertools import product

TIMEOUT_MS = 2000


def line(**message):
    return json.dumps(message, separators=(",", ":")).encode() + b"\n"


REGISTER = line(type="register", system="car", models=[{"name": "tire"}])
REPLY = line(type="saved", call=1)

# The server takes some 20 ms to read this and refuse it.
SLOW_LINE = line(type="stepped", call=99, outputs={str(i): 1 for i in range(190_000)})


def outcome(is_busy, lines_ahead, cut):
    """Runs one model. Its only reply follows other lines, and the pause comes `cut` bytes into them."""
    traffic = REGISTER * lines_ahead + REPLY
    before_pause = [SLOW_LINE[:-1], b"\n" + traffic[:cut]] if is_busy else [traffic[:cut]]
    command = [os.environ["PROGRAM"], "--listen", "127.0.0.1:0"]
    server = subprocess.Popen(command, stdout=subprocess.PIPE)
    try:
        port = int(server.stdout.readline().split(b":")[-1])
        connection = socket.create_connection(("127.0.0.1", port), timeout=30)
        connection.setsockopt(socket.IPPROTO_TCP, socket.TCP_NODELAY, 1)
        messages = map(json.loads, connection.makefile())

        def wait_for(kind):
            return next(message for message in messages if message["type"] == kind)

        connection.sendall(REGISTER)
        connection.sendall(line(type="open", run="lap", system="car", end=0, max_step=1, timeout_ms=TIMEOUT_MS))
        wait_for("save")
        for part in before_pause:
            time.sleep(0.1)
            connection.sendall(part)

        time.sleep(0.005)
        server.send_signal(signal.SIGSTOP)
        connection.sendall(traffic[cut:])
        time.sleep(TIMEOUT_MS / 1000 + 0.2)
        server.send_signal(signal.SIGCONT)

        return wait_for("ended")["outcome"]
    finally:
        server.kill()
        server.wait()


cases = list(product([False, True], [0, 1, 1500], [0, 5, -1]))
with ThreadPoolExecutor(6) as pool:
    outcomes = pool.map(lambda case: outcome(*case), cases)
    wrong = [(case, found) for case, found in zip(cases, outcomes) if found != "finished"]
assert not wrong, wrong
