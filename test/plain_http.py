#!/usr/bin/env python3
"""Counts in several tabs over plain HTTP, where a browser has no locks to tell one tab's drafts from another's."""
import json
import os
import random
import subprocess
import uuid

from chromium import Chromium, wait_for

HOST = "lab.example"
HEAD = {"email": "head@example.com", "password": "a-long-password"}


class Lab:
    def __init__(self, browser, host):
        self.browser, self.origin = browser, f"http://{host}:{os.environ['PORT']}"
        self.caller = browser.new_tab().visit(f"{self.origin}/healthz")
        assert self.caller.run("isSecureContext") == (host == "localhost")
        self.call("account/sign_in", **HEAD)
        if not self.call("plants/list"):
            for name in ["Oak", "Grass"]:
                self.call("plants/add", details={"name": name, "tally_key": name[0].lower()}, is_in_total=True)
        self.plants = [plant["id"] for plant in self.call("plants/list")]

    def call(self, export, **arguments):
        headers = {"content-type": "application/json", "idempotency-key": str(uuid.uuid4())}
        request = json.dumps({"method": "POST", "headers": headers, "body": json.dumps(arguments)})
        return self.caller.run(f"fetch('/_calls/{export}', {request}).then(reply => reply.json())")

    def add_core(self):
        self.core = self.call("lake_cores/add", details={"name": str(uuid.uuid4()), "length": 100})

    def open(self, screen="count"):
        return self.browser.new_tab().visit(f"{self.origin}/cores/{self.core}/{screen}")

    def slides(self):
        """Each slide's depth, oaks and grass."""
        sheets = [listed["slide"]["sheet"] for listed in self.call("slides/list", core_id=self.core)]
        rows = [(sheet["depth"], {count["plant_id"]: count["grains"] for count in sheet["counts"]}) for sheet in sheets]
        return sorted((depth, *(grains.get(plant, 0) for plant in self.plants)) for depth, grains in rows)


def tally(tab, keys, depth=None):
    if depth:
        tab.click("Depth in cm")
        tab.press(str(depth))
    tab.run("document.activeElement.blur()")
    tab.press(keys)


def expect_sheet(tab, depth, oaks, grass):
    labels = ["Depth in cm", "Oak", "Grass"]
    wait_for([depth, oaks, grass], lambda: [float(tab.value(label) or 0) for label in labels])


def save(tab):
    tab.click("Save slide")
    wait_for(False, lambda: tab.has("Save slide"))
    tab.close()


def a_reloaded_tab_keeps_its_tally(lab):
    first, second = lab.open(), lab.open()
    tally(first, "ooooo", depth=10)
    tally(second, "gg", depth=20)
    first.reload()
    expect_sheet(first, 10, 5, 0)
    tally(first, "ooo")
    save(first)
    save(second)
    assert lab.slides() == [(10, 8, 0), (20, 0, 2)]


def each_tab_keeps_its_own_through_any_steps(lab):
    """Half of the tallies are given their depth by the address, as from a button."""
    generator, sheets, saved = random.Random(1), {}, []
    for depth in range(1, 41):
        step = generator.choice(["open", "tally", "reload", "leave", "save"] if len(sheets) > 1 else ["open"])
        if step == "open":
            tab = lab.open(f"count?depth={depth}" if depth % 2 else "count")
            tally(tab, "g", depth=None if depth % 2 else depth)
            sheets[tab] = [depth, 0, 1]
        else:
            tab = generator.choice(list(sheets))
        if step == "tally":
            tally(tab, "o")
            sheets[tab][1] += 1
        elif step == "reload":
            tab.reload()
        elif step == "leave":
            tab.click("Cores")
            wait_for(True, lambda: tab.has("Open your unsaved tally"))
            tab.run("history.back()")
        elif step == "save":
            save(tab)
            saved.append(tuple(sheets.pop(tab)))
        for tab, sheet in sheets.items():
            expect_sheet(tab, *sheet)
    for tab in sheets:
        save(tab)
    assert lab.slides() == sorted(saved + [tuple(sheet) for sheet in sheets.values()])


def check(lab, *cases):
    for case in cases:
        lab.add_core()
        case(lab)


settings = {"ADMIN_EMAIL": HEAD["email"], "ADMIN_PASSWORD": HEAD["password"], "HOSTS": HOST, "STET_BEHIND_PROXY": "none"}
with open("server.log", "w") as log, subprocess.Popen(
    [os.environ["PROGRAM"]], env=os.environ | settings, stdout=subprocess.PIPE, stderr=log
) as server:
    try:
        assert server.stdout.readline().startswith(b"ready")
        with Chromium(HOST) as browser:
            check(Lab(browser, "localhost"), a_reloaded_tab_keeps_its_tally)
            check(Lab(browser, HOST), each_tab_keeps_its_own_through_any_steps, a_reloaded_tab_keeps_its_tally)
    finally:
        server.terminate()
