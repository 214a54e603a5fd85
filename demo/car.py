#!/usr/bin/env python3
"""car.py HOST:PORT

Brakes a car in a bend, with a tire, a brake and a steering model. A tick is a millisecond.
Two runs share the connection: "bend" is printed, and "spare" is canceled partway.
"""
import json
import socket
import sys
import threading
from concurrent.futures import ThreadPoolExecutor

PEDAL_TICK = 130


# A model changes its state for one step, and returns the tick of an event in that step, if any.
def tire(state, inputs, start, end):
    seconds = (end - start) / 1000
    state["slip"] += (inputs["torque"] / 6000 - state["slip"]) * seconds / 0.05
    state["speed"] -= 50 * state["slip"] * seconds
    state["side_force"] = 40000 * inputs["angle"] * (1 - state["slip"])


def brake(state, inputs, start, end):
    if start >= PEDAL_TICK:
        state["torque"] = 1500 * max(0, 1 - inputs["slip"] / 0.3)  # It eases off as the tire slips.
    return PEDAL_TICK if start < PEDAL_TICK <= end else None


def steering(state, inputs, start, end):
    state["angle"] = end / 4000 - inputs["side_force"] / 400000


# Each model's function and first state. Here a state is just the model's outputs.
MODELS = {
    "tire": (tire, {"slip": 0, "speed": 25, "side_force": 0}),
    "brake": (brake, {"torque": 0}),
    "steering": (steering, {"angle": 0}),
}
CONNECTIONS = [
    ("brake", "tire", "torque"),
    ("steering", "tire", "angle"),
    ("tire", "brake", "slip"),
    ("tire", "steering", "side_force"),
]


class Instance:
    """One model in one run. It has one callback at a time, so it needs no lock."""

    def __init__(self, step, state):
        self.step, self.state, self.saves = step, dict(state), {}

    def answer(self, callback):
        if callback["type"] == "step":
            event = self.step(self.state, callback["inputs"], callback["from"], callback["to"])
            return {"type": "stepped", "outputs": self.state, "event": event}
        if callback["type"] == "save":
            self.saves[callback["tick"]] = dict(self.state)
            return {"type": "saved", "outputs": self.state}
        self.state = dict(self.saves[callback["tick"]])
        return {"type": "restored"}


def main():
    host, port = sys.argv[1].rsplit(":", 1)
    connection = socket.create_connection((host, int(port)))
    connection.setsockopt(socket.IPPROTO_TCP, socket.TCP_NODELAY, 1)
    send_lock = threading.Lock()
    runs = {run: {name: Instance(*MODELS[name]) for name in MODELS} for run in ["bend", "spare"]}

    def send(**message):
        with send_lock:
            connection.sendall(json.dumps(message).encode() + b"\n")

    def answer(callback):
        try:
            reply = runs[callback["run"]][callback["model"]].answer(callback)
        except Exception as problem:
            reply = {"type": "failed", "message": repr(problem)}
        send(call=callback["call"], **reply)

    send(
        type="register",
        system="car",
        models=[
            {"name": name, "inputs": [s for _, to, s in CONNECTIONS if to == name], "outputs": list(state)}
            for name, (_, state) in MODELS.items()
        ],
        connections=[{"from": f"{a}.{s}", "to": f"{b}.{s}"} for a, b, s in CONNECTIONS],
    )
    send(type="open", run="bend", system="car", end=300, max_step=100)
    send(type="open", run="spare", system="car", end=1000000, max_step=100)

    endings = []
    with ThreadPoolExecutor() as pool:
        for line in connection.makefile():
            message = json.loads(line)
            if message["type"] in ["step", "save", "restore"]:
                pool.submit(answer, message)
            elif message["type"] == "moment":
                run, tick = message["run"], message["tick"]
                for instance in runs[run].values():
                    instance.saves = {tick: instance.saves[tick]}  # No older save is needed again.
                if run == "bend":
                    show(message)
                elif message["events"]:
                    send(type="cancel", run=run)
            elif message["type"] == "ended":
                instances = runs[message["run"]].values()
                assert all(each.state == each.saves[message["tick"]] for each in instances)
                endings.append("{run} {outcome} at {tick}".format(**message))
                if len(endings) == len(runs):
                    return print("\n".join(sorted(endings)))
            elif message["type"] == "error":
                if "call" not in message:
                    sys.exit(message["message"])
                print(message["message"], file=sys.stderr)  # The run retries, or says why it ended.
    sys.exit("the server closed the connection")


def show(moment):
    tire_values, torque = moment["values"]["tire"], moment["values"]["brake"]["torque"]
    events = "".join(f"  event: {model}" for model in moment["events"])
    print(
        f"{moment['tick']:3} ms  {tire_values['speed']:.2f} m/s  slip {tire_values['slip']:.3f}"
        f"  torque {torque:4.0f}{events}"
    )


if __name__ == "__main__":
    main()
