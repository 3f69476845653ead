#!/usr/bin/env python3
"""Takes plots of the largest size through ten surveys on the built server, and checks the sums.

In the last plot, every tree gets a new tag at each survey.
"""
import http.cookiejar
import json
import os
import subprocess
import time
import urllib.request
import uuid
from decimal import Decimal

PLOTS, SURVEYS, TREES = 5, 10, 2000
URL = os.environ["URL"]
browser = urllib.request.build_opener(
    urllib.request.ProxyHandler({}), urllib.request.HTTPCookieProcessor(http.cookiejar.CookieJar())
)
slowest = {}


def call(export, **arguments):
    headers = {"Content-Type": "application/json", "Idempotency-Key": str(uuid.uuid4()), "Origin": URL}
    request = urllib.request.Request(f"{URL}/_calls/{export}", json.dumps(arguments).encode(), headers)
    started = time.monotonic()
    body = browser.open(request, timeout=30).read()
    slowest[export] = max(slowest.get(export, 0), time.monotonic() - started)
    return json.loads(body or "null", parse_float=Decimal)


def wait_for_server():
    for _ in range(300):
        try:
            return browser.open(f"{URL}/healthz", timeout=5)
        except OSError:
            time.sleep(0.1)
    raise SystemExit("The server didn't start.")


def tag(tree, times_retagged):
    return f"T{times_retagged:03}-{tree:07}"


def survey(plot_id, year, volume, times_retagged):
    survey_id = call("fieldwork/start", plot_id=plot_id, date=f"{year}-06-01")
    rows = ["Tag,Volume,Species,Former tag"]
    for tree in range(TREES):
        former = tag(tree, times_retagged - 1) if times_retagged > 0 else ""
        rows.append(f"{tag(tree, times_retagged)},{volume},{'x' * 60},{former}")
    call("fieldwork/record_many", id=survey_id, rows="\n".join(rows))
    revision = call("fieldwork/sheet", id=survey_id)["revision"]
    call("review/publish", seen={"id": survey_id, "revision": revision}, remarks="")


def check():
    call("account/sign_in", email="chief@example.com", password="a-long-password")
    call("people/invite", name="Ann", email="ann@example.com", role="owner")
    owner_id = call("people/list")[1]["id"]
    for plot in range(PLOTS):
        details = {"name": f"Plot {plot}", "location": "", "owner_id": owner_id}
        plot_id = call("plots/add", details=details)
        for number in range(SURVEYS):
            survey(plot_id, 2000 + number, f"1999.{number:03}", number if plot == PLOTS - 1 else 0)

    call("plots/list")
    call("reports/survey", plot_id=plot_id, number=SURVEYS)
    life = call("reports/tree", plot_id=plot_id, tag=tag(TREES - 1, 1))
    assert [seen["line"]["tag"] for seen in life] == [tag(TREES - 1, n) for n in range(SURVEYS)], life
    bridge = call("statements/of", owner_id=owner_id, from_year=2001)["bridge"]
    old_total, growth = PLOTS * TREES * 1999, PLOTS * TREES * (SURVEYS - 1) * Decimal("0.001")
    assert Decimal(bridge["old_total"]) == old_total, bridge
    assert Decimal(bridge["changes"]["growth"]) == growth, bridge
    assert Decimal(bridge["new_total"]) == old_total + growth, bridge

    # The server draws a visit's first screen, which scenes leave out. It has no browser to ask.
    visit = urllib.request.Request(f"{URL}/owners/{owner_id}", headers={"Accept": "text/html"})
    browser.open(visit, timeout=30).read()
    with open("server.log") as log:
        assert "panic" not in log.read().lower(), "Drawing the statement panicked."

    for export, seconds in slowest.items():
        print(f"{export}: {seconds * 1000:.0f} ms at worst")


settings = {"ADMIN_EMAIL": "chief@example.com", "ADMIN_PASSWORD": "a-long-password", "SMTP": "log"}
with open("server.log", "w") as log:
    server = subprocess.Popen([os.environ["PROGRAM"]], env=os.environ | settings, stdout=log, stderr=log)
    try:
        wait_for_server()
        check()
    finally:
        server.terminate()
        server.wait()
