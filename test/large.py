#!/usr/bin/env python3
# Plans a 24-hour shift for several copies of the example warehouse that share all their docks, and
# checks the main rules on the JSON that's printed. The number of copies is an optional argument.
import json
import os
import subprocess
import sys
from pathlib import Path

copies = int(sys.argv[1]) if len(sys.argv) > 1 else 3
given = json.loads((Path(__file__).parent / "../examples/warehouse.json").read_bytes())


def multiplied(things):
    return [{**thing, "name": f"{thing['name']}-{n}"} for n in range(copies) for thing in things]


given["shift"]["minutes"] = 1440
given["robots"] = multiplied(given["robots"])
given["docks"] = multiplied(given["docks"])
for demand in given["demand"]:
    demand["robots"] *= copies
for zone, travel in given["travel_minutes"].items():
    given["travel_minutes"][zone] = {
        f"{dock}-{n}": minutes for n in range(copies) for dock, minutes in travel.items()
    }

command = [os.environ["PROGRAM"], "--json"]
plan = json.loads(subprocess.check_output(command, input=json.dumps(given).encode()))

robots = {robot["name"]: robot for robot in given["robots"]}
dock_types = {dock["name"]: dock["type"] for dock in given["docks"]}
levels = {robot["robot"]: robot["levels"] for robot in plan["robots"]}
free_at = dict.fromkeys(dock_types, 0)
assert len(plan["bookings"]) > len(robots)
for booking in plan["bookings"]:
    robot, dock = robots[booking["robot"]], booking["dock"]
    model = given["models"][robot["model"]]
    cost = given["travel_minutes"][robot["zone"]][dock] * model["drain"]["driving"]
    assert dock_types[dock] in model["curves"], booking
    assert booking["plugs_in_at"] >= free_at[dock], booking
    assert levels[robot["name"]][booking["leaves_at"]] >= cost, booking
    assert booking["unplugs_at"] - booking["plugs_in_at"] >= given["rules"]["min_charge_minutes"]
    free_at[dock] = booking["unplugs_at"]

low = [name for name in robots if min(levels[name]) < given["rules"]["reserve"]]
assert [named["robot"] for named in plan["below_reserve"]] == low
