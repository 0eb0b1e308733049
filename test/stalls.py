#!/usr/bin/env python3
"""A move looks up the places that it names while every other game's writes wait. So that mustn't
take longer on a long line than on a short one, whatever the names are.

It compares the best of several tries on each line, so a slow or busy machine makes no difference.
"""
import json
import os
import subprocess
import time
import urllib.error
import urllib.request


def call(token, method, path, body):
    """Returns the reply's status, its JSON and the seconds that it took."""
    request = urllib.request.Request(
        os.environ["URL"].rstrip("/") + path,
        data=json.dumps(body, ensure_ascii=False).encode(),
        method=method,
        headers={"content-type": "application/json"},
    )
    if token:
        request.add_header("authorization", f"Bearer {token}")
    began = time.monotonic()
    try:
        reply = urllib.request.urlopen(request, timeout=60)
    except urllib.error.HTTPError as refusal:
        reply = refusal
    with reply:
        return reply.status, json.loads(reply.read()), time.monotonic() - began


def start_game(token, names):
    places = [{"name": name, "km": km} for km, name in enumerate(names)]
    new = {"name": "Hills", "company": "Co", "places": places}
    game = "/games/" + call(token, "POST", "/games", new)[1]["id"]
    call(token, "POST", game + "/trains", {"name": "Tank", "kind": "local", "wagons": 1})
    return game


def expect_no_slower(token, games, what, method, path, body):
    """Sends a request that's refused to a game on a short line, and to one on a long line."""
    tries = [[call(token, method, game + path, body) for game in games] for _ in range(7)]
    assert all(status == 400 for pair in tries for status, _, _ in pair), tries
    short, long = (min(pair[i][2] for pair in tries) for i in range(2))
    assert long < 3 * short + 0.01, f"{what}: {short:.3f} s on 2 places, and {long:.3f} s on 24"


server = subprocess.Popen([os.environ["PROGRAM"]], stdout=subprocess.PIPE)
try:
    server.stdout.readline()  # It prints a line when it's ready.
    token = call(None, "POST", "/join", {"name": "ann", "password": "a long password"})[1]["token"]
    names = [f"Place {i}" for i in range(24)]
    games = [start_game(token, [names[0], names[-1]]), start_game(token, names)]
    body = {"from": "é" * 125_000, "departures": []}
    expect_no_slower(token, games, "a long yard", "PUT", "/trains/1/timetable", body)
finally:
    server.terminate()
    server.wait()
