#!/usr/bin/env python3
# Plans a 24-hour shift for several copies of the example warehouse that share all their docks, and
# checks the main rules on the JSON that's printed. Then it does so with a robot on every dock, and
# with docks that close, and then with charge limits too. The number of copies is an optional
# argument.
import json
import os
import subprocess
import sys
from pathlib import Path

copies = int(sys.argv[1]) if len(sys.argv) > 1 else 3
given = json.loads((Path(__file__).parent / "../examples/warehouse.json").read_bytes())


def multiplied(things):
    return [{**thing, "name": f"{thing['name']}-{n}"} for n in range(copies) for thing in things]


given["shift"]["minutes"] = 1440
given["robots"] = multiplied(given["robots"])
given["docks"] = multiplied(given["docks"])
for demand in given["demand"]:
    demand["robots"] *= copies
for zone, travel in given["travel_minutes"].items():
    given["travel_minutes"][zone] = {
        f"{dock}-{n}": minutes for n in range(copies) for dock, minutes in travel.items()
    }

robots = {robot["name"]: robot for robot in given["robots"]}
dock_types = {dock["name"]: dock["type"] for dock in given["docks"]}
closed_minutes = {dock: set() for dock in dock_types}


def limit_of(robot):
    return given["models"][robot["model"]].get("charge_limit", 100)


def check_plan():
    command = [os.environ["PROGRAM"], "--json"]
    plan = json.loads(subprocess.check_output(command, input=json.dumps(given).encode()))

    levels = {robot["robot"]: robot["levels"] for robot in plan["robots"]}
    free_at = dict.fromkeys(dock_types, 0)
    docked = [name for name in robots if "on_dock" in robots[name]]
    assert len(plan["bookings"]) > len(robots)
    for position, booking in enumerate(plan["bookings"]):
        robot, dock = robots[booking["robot"]], booking["dock"]
        model = given["models"][robot["model"]]
        cost = given["travel_minutes"][robot["zone"]][dock] * model["drain"]["driving"]
        on_dock = range(booking["plugs_in_at"], booking["unplugs_at"])
        minutes_owed = given["rules"]["min_charge_minutes"]
        if position < len(docked):
            assert (robot["name"], booking["leaves_at"]) == (docked[position], None), booking
            assert dock == robot["on_dock"]["dock"] and booking["level_out"] >= 2 * cost, booking
            minutes_owed -= robot["on_dock"]["minutes"]
        else:
            assert levels[robot["name"]][booking["leaves_at"]] >= cost, booking
        assert dock_types[dock] in model["curves"], booking
        assert booking["plugs_in_at"] >= free_at[dock], booking
        assert len(on_dock) >= minutes_owed and closed_minutes[dock].isdisjoint(on_dock), booking
        free_at[dock] = booking["unplugs_at"]
        assert booking["level_out"] <= max(booking["level_in"], limit_of(robot)), booking

    for name, robot in robots.items():
        for before, after in zip(levels[name], levels[name][1:]):
            assert after <= max(before, limit_of(robot)), name

    low = [name for name in robots if min(levels[name]) < given["rules"]["reserve"]]
    assert [named["robot"] for named in plan["below_reserve"]] == low


check_plan()

for n, dock in enumerate(given["docks"]):
    # The shift starts at 10:00, and each dock closes for one of its hours.
    hour = 1 + n % 23
    dock["closed"] = [{"from": f"{(10 + hour) % 24}:00", "minutes": 60}]
    closed_minutes[dock["name"]].update(range(hour * 60, hour * 60 + 60))
    for robot in given["robots"]:
        if "on_dock" not in robot and dock["type"] in given["models"][robot["model"]]["curves"]:
            robot["on_dock"] = {"dock": dock["name"], "minutes": n % 15}
            break

check_plan()

given["models"]["tote"]["charge_limit"] = 90
given["models"]["lifter"]["charge_limit"] = 80
check_plan()
