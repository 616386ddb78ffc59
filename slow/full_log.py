#!/usr/bin/env python3
"""Fills one lifter's log, reads it and deletes it. Run it in an empty folder, with PROGRAM and PORT."""
import pathlib
import sys
import time

sys.path.insert(0, str(pathlib.Path(__file__).parent.parent / "test"))
from client import Server


def timed(what, action):
    began = time.monotonic()
    result = action()
    print(f"{what}: {time.monotonic() - began:.2f} s", flush=True)
    return result


with Server() as server:
    server.sign_up("ann")
    empty = {"name": "Gym", "bars": [], "plates": []}
    gyms = [server.call("POST", "/gyms", empty, 201, f"gym {i}")["id"] for i in range(2)]

    def add_set(exercise, gym, key, status=201):
        own = {"exercise": f"Lift {exercise}", "gym": gym, "kg": 1000, "reps": 1000, "effort": 8}
        server.call("POST", "/sets", {**own, "failed": False, "working": True}, status, key)

    timed("99,000 sets of 20 exercises", lambda: [add_set(i % 20, gyms[i % 3 % 2], f"a{i}") for i in range(99_000)])
    timed("a set each of 1,000 exercises", lambda: [add_set(i, gyms[0], f"b{i}") for i in range(1_000)])
    add_set(0, gyms[0], "one too many", 409)

    server.kill()
    timed("restart", server.start)
    add_set(0, gyms[0], "a0")  # A repeat is still answered, though the log is full.
    exercises = timed("progress", lambda: server.call("GET", "/progress"))["exercises"]
    assert len(exercises) == 1_000 and sum(each["sets"] for each in exercises) == 100_000
    page = timed("a page of sets", lambda: server.call("GET", "/sets?exercise=lift+0&limit=200"))
    assert len(page["sets"]) == 200

    timed("leaving", lambda: server.call("DELETE", "/me", {"password": "a long password"}, 204))
    server.sign_up("bo")
    deadline = time.monotonic() + 120
    while True:
        try:
            server.call("GET", f"/gyms/{gyms[0]}", status=404)
            break
        except AssertionError:
            assert time.monotonic() < deadline, "the lifter's data wasn't deleted"
            time.sleep(1)
