#!/usr/bin/env python3
"""Plays the largest games that the limits allow on the built server: 8 owners with 4 trains each,
as many departures as fit, a stop at each of 24 places, and every run breaking down.

The one with the most runs is played for a whole season. DAYS is how many days of the others to play.
"""
import json
import os
import re
import subprocess
import time
import urllib.request
from concurrent.futures import ThreadPoolExecutor

SEASON_DAYS = 365
DAYS = int(os.environ.get("DAYS", "3"))
slowest = {}


def call(token, method, path, body=None):
    request = urllib.request.Request(
        os.environ["URL"].rstrip("/") + path,
        data=None if body is None else json.dumps(body).encode(),
        method=method,
        headers={"content-type": "application/json"},
    )
    if token:
        request.add_header("authorization", f"Bearer {token}")
    began = time.monotonic()
    with urllib.request.urlopen(request, timeout=60) as reply:
        text = reply.read()
    route = next((part for part in reversed(re.split("[/?=]", path)) if part.isalpha()), path)
    slowest[route] = max(slowest.get(route, (0, 0)), (round(time.monotonic() - began, 2), len(text)))
    return json.loads(text) if text else None


def long_name(number):
    return f"{number:02}" + "é" * 38


def cash_by_company(token, game):
    return {owner["company"]: owner["cash"] for owner in call(token, "GET", game)["owners"]}


def check_runs(report, departure_count):
    assert len(report["runs"]) == departure_count
    for run in report["runs"]:
        assert run["minutes_late"] == sum(delay["minutes"] for delay in run["delays"])
        assert run["minutes_late"] == sum(origin["minutes"] for origin in run["origins"])


def play(tokens, km_apart, siding, stop_minutes, days=DAYS):
    places = [
        {"name": long_name(i), "km": i * km_apart, "passengers": 1000, "tonnes": 1000,
         "siding": siding if 0 < i < 23 else 0}
        for i in range(24)
    ]
    host = tokens[0]
    new = {"name": "Largest", "company": long_name(0), "places": places, "days": SEASON_DAYS}
    game = "/games/" + call(host, "POST", "/games", new)["id"]
    orders = {"breakdown_percent": 100, "compensation_percent": 100, "seed": 1}
    call(host, "PATCH", game + "/orders", orders)

    # A goods train, which is the slowest, can just keep this timetable.
    interval = 23 * -(-km_apart * 3 // 2) + 22 * stop_minutes + 10
    stops = [{"place": place["name"], "minutes": stop_minutes} for place in places[1:-1]]
    departure_count = 0
    for seat, token in enumerate(tokens):
        if token != host:
            call(host, "POST", game + "/invitations", {"name": f"owner{seat}"})
            call(token, "POST", game + "/join", {"company": long_name(seat)})
        for i, kind in enumerate(["local", "local", "goods", "goods"]):
            train = {"name": long_name(i), "kind": kind, "wagons": 1}
            number = call(token, "POST", game + "/trains", train)["number"]
            times = range(number, 1440, interval)[:12]
            departure_count += len(times)
            call(token, "PUT", f"{game}/trains/{number}/timetable", {
                "from": places[-(i % 2)]["name"],
                "departures": [{"at": f"{t // 60:02}:{t % 60:02}", "stops": stops} for t in times],
            })

    assert len(call(host, "GET", game + "/trains")["trains"]) == 32
    assert len(call(host, "GET", game + "/forecast")["runs"]) == departure_count
    cash_before = cash_by_company(host, game)

    # All eight owners ask for a trial at once.
    with ThreadPoolExecutor(len(tokens)) as pool:
        trials = list(pool.map(lambda token: call(token, "GET", game + "/forecast?trial=100"), tokens))
    assert all(trial == trials[0] for trial in trials)
    check_runs(trials[0], departure_count)
    for run in trials[0]["runs"]:
        assert run["is_canceled"] or any(delay["cause"] == "breakdown" for delay in run["delays"])

    for day in range(1, days + 1):
        replies = [call(token, "POST", game + "/ready", {"day": day}) for token in tokens]
        assert replies[-1]["was_dispatched"]

    check_runs(call(host, "GET", f"{game}/days/{days}"), departure_count)

    accounts = call(host, "GET", game + "/accounts")
    assert accounts["days_run"] == days and slowest["accounts"][0] < 1, slowest["accounts"]
    assert cash_by_company(host, game) == {
        row["company"]: cash_before[row["company"]] + row["profit"] for row in accounts["companies"]
    }
    crowns = sum(payment["crowns"] for payment in accounts["compensation"])
    for field in ["compensation_paid", "compensation_received"]:
        assert sum(row[field] for row in accounts["companies"]) == crowns

    for token in tokens:
        call(token, "POST", game + "/leave")
    assert call(host, "GET", "/games")["games"] == []


server = subprocess.Popen([os.environ["PROGRAM"]], stdout=subprocess.PIPE)
try:
    server.stdout.readline()  # It prints a line when it's ready.
    logins = [{"name": f"owner{i}", "password": "a long password"} for i in range(8)]
    tokens = [call(None, "POST", "/join", login)["token"] for login in logins]
    for shape in [(1, 600, 1, SEASON_DAYS), (8, 600, 1), (8, 600, 30), (8, 0, 30)]:
        play(tokens, *shape)
        print(shape, "slowest (seconds, bytes):", slowest)
        slowest.clear()
finally:
    server.terminate()
    server.wait()
