#!/usr/bin/env python3
# A reply that was sent in time must count, even if the server only gets to it after its deadline,
# and behind other traffic. The server is paused here, as a busy machine might pause it.
import json
import os
import signal
import socket
import subprocess
import time

port = int(os.environ["PORT"])
command = [os.environ["PROGRAM"], "--listen", f"127.0.0.1:{port}"]
server = subprocess.Popen(command, stdout=subprocess.PIPE)
try:
    server.stdout.readline()
    connection = socket.create_connection(("127.0.0.1", port), timeout=30)
    lines = connection.makefile()

    def line(**message):
        return json.dumps(message).encode() + b"\n"

    def wait_for(kind):
        return next(message for message in map(json.loads, lines) if message["type"] == kind)

    register = line(type="register", system="car", models=[{"name": "tire"}])
    connection.sendall(register)
    connection.sendall(line(type="open", run="lap", system="car", end=0, max_step=1, timeout_ms=2000))
    call = wait_for("save")["call"]

    server.send_signal(signal.SIGSTOP)
    connection.sendall(register * 1500 + line(type="saved", call=call))
    time.sleep(2.2)
    server.send_signal(signal.SIGCONT)

    ended = wait_for("ended")
    assert ended["outcome"] == "finished", ended
finally:
    server.kill()
    server.wait()
