#!/usr/bin/env python3
"""Counts in several tabs over plain HTTP, where a browser has no locks to tell one tab's drafts from another's."""
import json
import os
import random
import uuid

from built_server import HEAD, running_server
from chromium import Chromium, wait_for

HOST = "lab.example"
TAKEN, SWAPPED = "Another tab has taken the tally", "This tally may have come from another tab"


class Lab:
    def __init__(self, browser, host):
        self.browser, self.origin = browser, f"http://{host}:{os.environ['PORT']}"
        self.caller = browser.new_tab().visit(f"{self.origin}/healthz")
        assert self.caller.run("isSecureContext") == (host == "localhost")
        self.call("account/sign_in", **HEAD)
        if not self.call("plants/list"):
            for name in ["Oak", "Grass"]:
                self.call("plants/add", details={"name": name, "tally_key": name[0].lower()}, is_in_total=True)
        self.plants = [plant["id"] for plant in self.call("plants/list")]

    def call(self, export, **arguments):
        headers = {"content-type": "application/json", "idempotency-key": str(uuid.uuid4())}
        request = json.dumps({"method": "POST", "headers": headers, "body": json.dumps(arguments)})
        return self.caller.run(f"fetch('/_calls/{export}', {request}).then(reply => reply.json())")

    def add_core(self):
        self.core = self.call("lake_cores/add", details={"name": str(uuid.uuid4()), "length": 100})

    def open(self, screen="count"):
        return self.browser.new_tab().visit(f"{self.origin}/cores/{self.core}/{screen}")

    def slides(self):
        """Each slide's depth, oaks and grass."""
        sheets = [listed["slide"]["sheet"] for listed in self.call("slides/list", core_id=self.core)]
        rows = [(sheet["depth"], {count["plant_id"]: count["grains"] for count in sheet["counts"]}) for sheet in sheets]
        return sorted((depth, *(grains.get(plant, 0) for plant in self.plants)) for depth, grains in rows)


def tally(tab, keys, depth=None):
    if depth:
        tab.click("Depth in cm")
        tab.press(str(depth))
    tab.run("document.activeElement.blur()")
    tab.press(keys)


def settle(tab):
    """A tab notes which draft is its own a few milliseconds after it has one. Only a script could leave sooner."""
    is_noted = "Object.values(sessionStorage).some(id => Object.keys(localStorage).some(key => key.endsWith('/' + id)))"
    wait_for(True, lambda: tab.run(f"isSecureContext || {is_noted}"))


def expect_sheet(tab, depth, oaks, grass):
    labels = ["Depth in cm", "Oak", "Grass"]
    wait_for([depth, oaks, grass], lambda: [float(tab.value(label) or 0) for label in labels])


def save(tab):
    tab.click("Save slide")
    wait_for(False, lambda: tab.has("Save slide"))
    tab.close()


def a_reloaded_tab_keeps_its_tally(lab):
    first, second = lab.open(), lab.open()
    tally(first, "ooooo", depth=10)
    tally(second, "gg", depth=20)
    settle(first)
    first.reload()
    expect_sheet(first, 10, 5, 0)
    tally(first, "ooo")
    save(first)
    save(second)
    assert lab.slides() == [(10, 8, 0), (20, 0, 2)]


def each_tab_keeps_its_own_through_any_steps(lab):
    """Half of the tallies are given their depth by the address, as from a button."""
    generator, sheets, saved = random.Random(1), {}, []
    for depth in range(1, 41):
        step = generator.choice(["open", "tally", "reload", "leave", "save"] if len(sheets) > 1 else ["open"])
        if step == "open":
            tab = lab.open(f"count?depth={depth}" if depth % 2 else "count")
            tally(tab, "g", depth=None if depth % 2 else depth)
            sheets[tab] = [depth, 0, 1]
        else:
            tab = generator.choice(list(sheets))
        if step == "tally":
            tally(tab, "o")
            sheets[tab][1] += 1
        elif step == "reload":
            tab.reload()
        elif step == "leave":
            tab.click("Cores")
            wait_for(True, lambda: tab.has("Open your unsaved tally"))
            tab.run("history.back()")
        elif step == "save":
            save(tab)
            saved.append(tuple(sheets.pop(tab)))
        for tab, sheet in sheets.items():
            expect_sheet(tab, *sheet)
            settle(tab)
    for tab in sheets:
        save(tab)
    assert lab.slides() == sorted(saved + [tuple(sheet) for sheet in sheets.values()])


def expect_stopped(lab, tab, message, sheet):
    wait_for(True, lambda: tab.shows(message))
    slides = lab.slides()
    tally(tab, "oo")
    tab.click("Save slide")
    expect_sheet(tab, *sheet)
    assert tab.has("Save slide") and lab.slides() == slides


def a_tab_whose_tally_is_taken_stops(lab):
    first = lab.open("count?depth=10")
    tally(first, "ooo")
    settle(first)
    second = first.duplicate()
    expect_sheet(second, 10, 3, 0)
    expect_stopped(lab, first, TAKEN, (10, 0, 0))

    settle(second)
    first.click("Continue here")
    expect_stopped(lab, second, TAKEN, (10, 0, 0))
    wait_for(False, lambda: first.has("Begin another tally"))
    second.click("Begin another tally")
    tally(first, "o")
    tally(second, "g")
    settle(first)
    first.reload()
    expect_sheet(first, 10, 4, 0)
    save(first)
    save(second)
    assert lab.slides() == [(10, 0, 1), (10, 4, 0)]


def a_correction_from_another_tab_has_to_be_confirmed(lab):
    sheet = {"depth": 10, "counts": [{"plant_id": lab.plants[0], "grains": 50}]}
    screen = f"slides/{lab.call('slides/add', core_id=lab.core, sheet=sheet)}"
    first = lab.open(screen)
    for oaks in [51, 52]:
        tally(first, "o")
        settle(first)
        first.reload()
        expect_sheet(first, 10, oaks, 0)
        settle(first)

    second = lab.open(screen)
    expect_stopped(lab, second, SWAPPED, (10, 52, 0))
    expect_stopped(lab, first, TAKEN, (10, 50, 0))
    first.close()
    second.reload()
    expect_stopped(lab, second, SWAPPED, (10, 52, 0))
    second.click("Go on with this tally")
    tally(second, "g")
    save(second)
    assert lab.slides() == [(10, 52, 1)]


def a_sheet_stops_if_its_earlier_tally_replaces_one_that_is_taken(lab):
    closed = lab.open()
    tally(closed, "oo", depth=10)
    settle(closed)
    closed.close()
    first = lab.open()
    tally(first, "g", depth=20)
    settle(first)
    first.click("Continue here")
    expect_sheet(first, 10, 2, 0)
    settle(first)

    second = lab.open()
    second.click("Continue here", beside="Oak")
    expect_sheet(second, 10, 2, 0)
    expect_stopped(lab, first, SWAPPED, (20, 0, 1))
    first.click("Go on with this tally")
    save(first)
    save(second)
    assert lab.slides() == [(10, 2, 0), (20, 0, 1)]


def check(lab, *cases):
    for case in cases:
        lab.add_core()
        case(lab)


with running_server(HOSTS=HOST, STET_BEHIND_PROXY="none"), Chromium(HOST) as browser:
    check(Lab(browser, "localhost"), a_reloaded_tab_keeps_its_tally)
    check(
        Lab(browser, HOST),
        a_reloaded_tab_keeps_its_tally,
        each_tab_keeps_its_own_through_any_steps,
        a_tab_whose_tally_is_taken_stops,
        a_correction_from_another_tab_has_to_be_confirmed,
        a_sheet_stops_if_its_earlier_tally_replaces_one_that_is_taken,
    )
