#!/usr/bin/env python3
# A reply that was sent in time must count, even if the server only gets to it after its deadline,
# and behind other traffic. The server is paused here, as a busy machine might pause it.
import json
import os
import signal
import socket
import subprocess
import time

TIMEOUT_MS = 2000


def line(**message):
    return json.dumps(message, separators=(",", ":")).encode() + b"\n"


REGISTER = line(type="register", system="car", models=[{"name": "tire"}])
REPLY = line(type="saved", call=1)

# The server takes some 20 ms to read this and refuse it.
SLOW_LINE = line(type="stepped", call=99, outputs={str(i): 1 for i in range(190_000)})


def check(port, before_pause, during_pause):
    """Runs one model, whose only reply is in these bytes. Each of `before_pause` is sent by itself."""
    command = [os.environ["PROGRAM"], "--listen", f"127.0.0.1:{port}"]
    server = subprocess.Popen(command, stdout=subprocess.PIPE)
    try:
        server.stdout.readline()
        connection = socket.create_connection(("127.0.0.1", port), timeout=30)
        connection.setsockopt(socket.IPPROTO_TCP, socket.TCP_NODELAY, 1)
        messages = map(json.loads, connection.makefile())

        def wait_for(kind):
            return next(message for message in messages if message["type"] == kind)

        connection.sendall(REGISTER)
        connection.sendall(line(type="open", run="lap", system="car", end=0, max_step=1, timeout_ms=TIMEOUT_MS))
        wait_for("save")
        for part in before_pause:
            time.sleep(0.1)
            connection.sendall(part)

        time.sleep(0.005)
        server.send_signal(signal.SIGSTOP)
        connection.sendall(during_pause)
        time.sleep(TIMEOUT_MS / 1000 + 0.2)
        server.send_signal(signal.SIGCONT)

        ended = wait_for("ended")
        assert ended["outcome"] == "finished", ended
    finally:
        server.kill()
        server.wait()


port = int(os.environ["PORT"])
check(port, [], REGISTER * 1500 + REPLY)
check(port, [SLOW_LINE[:-1], b"\n" + REPLY[:5]], REPLY[5:])
