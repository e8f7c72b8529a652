#!/usr/bin/env python3
"""Enters a core that's larger than nearly any real one, and checks its diagram from the built server."""
import json
import os
import random
import time
import urllib.request
import uuid

from built_server import HEAD, running_server

DEPTHS, PLANT_TYPES, DATES = 1000, 120, 200
ZONE_TOPS = [0, 150, 400, 820]

browser = urllib.request.build_opener(urllib.request.ProxyHandler({}), urllib.request.HTTPCookieProcessor())


def call(export, **arguments):
    headers = {"content-type": "application/json", "idempotency-key": str(uuid.uuid4())}
    address = f"{os.environ['URL']}/_calls/{export}"
    with browser.open(urllib.request.Request(address, json.dumps(arguments).encode(), headers), timeout=60) as reply:
        return json.load(reply)


def enter_core():
    """Gives each zone common plants of its own, and each depth two slides that are too small alone."""
    plants = [
        call("plants/add", details={"name": f"Type {i}"}, is_in_total=True) for i in range(PLANT_TYPES)
    ]
    core = call("lake_cores/add", details={"name": "Deep Lake", "length": DEPTHS})
    generator = random.Random(1)
    for depth in list(range(DEPTHS)) * 2:
        zone = sum(top <= depth for top in ZONE_TOPS)
        grains = generator.choices(plants, [30 if i % 10 == zone else 1 for i in range(PLANT_TYPES)], k=250)
        counts = [{"plant_id": plant, "grains": grains.count(plant)} for plant in plants]
        call("slides/add", core_id=core, sheet={"depth": depth, "counts": counts})
    return core


def enter_dates(core):
    """Enters each set aside, with the text that's longest in JSON, and then puts half of them back."""
    for i in range(DATES):
        details = {"depth": i * 5, "age": i * 50_000, "error": 1_000_000, "label": "\x01" * 30}
        call("dates/add", core_id=core, details=details | {"why_set_aside": "\x01" * 200})
    for date in call("lake_cores/contents", id=core)["dates"][::2]:
        call("dates/put_back", seen=date)


def check_diagram(core):
    start = time.monotonic()
    diagram = call("diagrams/of_core", core_id=core, zone_count=None)
    print(f"The diagram took {time.monotonic() - start:.2f} s.")
    assert [level["total"] for level in diagram["levels"]] == [500] * DEPTHS
    assert [zone["depths"][0] for zone in diagram["zoning"]["zones"]] == ZONE_TOPS
    assert diagram["sharpest_change"]["middle"] + 0.5 in ZONE_TOPS
    assert [tie["depth"] for tie in diagram["chronology"]["ties"]] == list(range(0, DEPTHS, 10))


def check_step(core):
    """The depths are 1 cm apart, so a step of 1 cm leaves no room, and changes nothing else."""
    expected = call("diagrams/of_core", core_id=core, zone_count=None)
    del expected["sharpest_change"]["middle"]
    details = call("lake_cores/one", id=core)["details"]
    call("lake_cores/update", id=core, change={"was": details, "now": details | {"step": 1}})
    assert call("diagrams/of_core", core_id=core, zone_count=None) == expected


def check_removal(core):
    """The request names every slide and date, and still has to fit."""
    call("lake_cores/remove", seen=call("lake_cores/contents", id=core))
    assert call("diagrams/summaries") == []


with running_server():
    call("account/sign_in", **HEAD)
    core = enter_core()
    enter_dates(core)
    check_diagram(core)
    check_step(core)
    check_removal(core)
