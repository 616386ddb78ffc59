#!/usr/bin/env python3
"""Takes the built server through the longest workout, in the largest gym, and kills it halfway."""
import time
from collections import Counter

from client import Server

# Weights with no common step, and a load near the limit, are the most work to search.
GYM = {
    "name": "Largest",
    "bars": [{"name": f"Bar {i}", "kind": "barbell", "kg": 5 + i} for i in range(20)],
    "plates": [{"kg": (1 + 37 * i) / 100, "count": 100} for i in range(30)],
}
PROGRAM = {
    "name": "Largest",
    "long_break": {"days": 14, "lower_by_percent": 10},
    "exercises": [
        {
            "name": f"Lift {i}",
            "bar": "barbell",
            "start_kg": 990,
            "reps": 5,
            "safe_in_rough_weather": i == 99,
            "substitutes": [f"Lift {j}" for j in range(95, 100)],
        }
        for i in range(100)
    ],
    "workouts": [
        {"name": f"Day {day}", "blocks": [{"exercise": f"Lift {i}", "sets": 20} for i in range(20)]}
        for day in range(50)
    ],
}


def hundredths(kg):
    return round(kg * 100)


def check_load(given, rack=GYM["plates"]):
    bar = next(bar for bar in GYM["bars"] if bar["name"] == given["bar"])
    side = [hundredths(kg) for kg in given["per_side"]]
    assert hundredths(given["kg"]) == hundredths(bar["kg"]) + 2 * sum(side)
    stock = {hundredths(plates["kg"]): plates["count"] for plates in rack}
    assert all(2 * count <= stock[kg] for kg, count in Counter(side).items())


with Server() as server:
    server.sign_up("ann")
    gym = server.call("POST", "/gyms", GYM, 201)["id"]
    program = server.call("POST", "/programs", PROGRAM, 201)["id"]
    wanted = {"program": program, "workout": "Day 49", "gym": gym, "weather": "rough"}
    session = server.call("POST", "/session", wanted, 201)

    first = {"number": session["next"]["number"], "reps": 5, "effort": 6}
    began = time.monotonic()
    for done in range(400):
        if done == 200:
            server.kill()
            server.start()
            assert server.call("GET", "/session") == session
        check_load(session["next"])
        report = {"number": session["next"]["number"], "reps": 5, "effort": 6}
        session = server.call("POST", "/session/sets", report)

    print(f"{(time.monotonic() - began) / 400 * 1000:.1f} ms a set")
    assert session["status"] == "finished"
    for repeat in [first, report]:
        assert server.call("POST", "/session/sets", repeat, 409)["error"] == "already_reported"
    [lift] = server.call("GET", "/progress")["exercises"]
    assert (lift["exercise"], lift["sets"], lift["best"]["kg"]) == ("Lift 99", 400, 1000)

    # With max_reps, every block's target needs a search of its own.
    ranged = [{**each, "max_reps": 1000, "substitutes": []} for each in PROGRAM["exercises"]]
    server.call("PUT", f"/programs/{program}", {**PROGRAM, "exercises": ranged})
    session = server.call("POST", "/session", {**wanted, "weather": "calm", "minutes": 720}, 201)
    began = time.monotonic()
    for _ in range(400):
        check_load(session["next"])
        report = {"number": session["next"]["number"], "reps": 1000, "effort": 6}
        session = server.call("POST", "/session/sets", report)

    print(f"{(time.monotonic() - began) / 400 * 1000:.1f} ms a set with max_reps")
    assert session["status"] == "finished"

    # The heaviest load that can be due, on the lightest bar that can be listed.
    stick = {**GYM, "bars": [{"name": "Stick", "kind": "barbell", "kg": 0.01}], "plates": []}
    server.call("PUT", f"/gyms/{gym}", stick)
    session = server.call("POST", "/session", {**wanted, "weather": "calm"}, 201)
    for _ in range(2):
        given = session["next"]
        assert (given["kg"], given["target_reps"], given["due_kg"]) == (0.01, 1000, 1000)
        report = {"number": given["number"], "reps": 1000, "effort": 6}
        session = server.call("POST", "/session/sets", report)

    # With round_to_nearest too, every block needs a second search if what's due can't be built.
    # These plates go up by 0.04 kg, and each lift is due 0.03 kg more than one of those loads.
    even = [{"kg": (2 + 38 * i) / 100, "count": 100} for i in range(30)]
    server.call("PUT", f"/gyms/{gym}", {**GYM, "plates": even})
    rounded = [{**each, "round_to_nearest": True, "step_kg": 0.03} for each in ranged]
    server.call("PUT", f"/programs/{program}", {**PROGRAM, "exercises": rounded})
    server.call("DELETE", "/session", status=204)
    for i in range(20):
        own = {"exercise": f"Lift {i}", "gym": gym, "kg": 990.03, "reps": 5, "effort": 8}
        server.call("POST", "/sets", {**own, "failed": False, "working": True}, 201)

    session = server.call("POST", "/session", {**wanted, "weather": "calm", "minutes": 720}, 201)
    began = time.monotonic()
    for done in range(60):
        given = session["next"]
        check_load(given, even)
        assert hundredths(given["kg"]) == hundredths(given["due_kg"]) + 1 == 99_004 + done % 20 * 4
        report = {"number": given["number"], "reps": 5, "effort": 6}
        session = server.call("POST", "/session/sets", report)

    print(f"{(time.monotonic() - began) / 60 * 1000:.1f} ms a set with round_to_nearest too")

    server.process.terminate()
    assert server.process.wait(30) == 0
