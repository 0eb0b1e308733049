#!/usr/bin/env python3
"""A move looks up the places that it names while every other game's writes wait. So that mustn't
take longer on a long line than on a short one, whatever the names are.

It compares the best of several tries on each line, so a slow or busy machine makes no difference.
"""
import json
import os
import subprocess
import time
import urllib.error
import urllib.request


def call(token, method, path, body):
    """Returns the reply's status, its JSON and the seconds that it took."""
    request = urllib.request.Request(
        os.environ["URL"].rstrip("/") + path,
        data=json.dumps(body, ensure_ascii=False).encode(),
        method=method,
        headers={"content-type": "application/json"},
    )
    if token:
        request.add_header("authorization", f"Bearer {token}")
    began = time.monotonic()
    try:
        reply = urllib.request.urlopen(request, timeout=60)
    except urllib.error.HTTPError as refusal:
        reply = refusal
    with reply:
        return reply.status, json.loads(reply.read()), time.monotonic() - began


def start_game(token, names):
    places = [{"name": name, "km": km} for km, name in enumerate(names)]
    new = {"name": "Hills", "company": "Co", "places": places}
    game = "/games/" + call(token, "POST", "/games", new)[1]["id"]
    call(token, "POST", game + "/trains", {"name": "Tank", "kind": "local", "wagons": 1})
    return game


def refused_moves(letters, yard):
    """Each field that names a place, filled as far as its route allows, and the most names."""
    def fill(size):
        return letters * (size // len(letters.encode()))

    def timetable(yard, stops, count):
        departure = {"at": "08:00", "stops": [{"place": stop} for stop in stops]}
        return "PUT", "/trains/1/timetable", {"from": yard, "departures": [departure] * count}

    return {
        "a long yard": timetable(fill(250_000), [], 0),
        "a long stop": timetable(yard, [fill(250_000)], 1),
        "the most stops": timetable(yard, [yard] * 24, 12),
        "padded stops": timetable(yard, [yard + " " * 600] * 24, 12),
        "a long pledge": ("POST", "/pledges", {"place": fill(65_000), "metres": 200, "crowns": 1}),
    }


def time_on_each(token, games, method, path, body):
    tries = [[call(token, method, game + path, body) for game in games] for _ in range(7)]
    assert all(status == 400 for pair in tries for status, _, _ in pair), tries
    return [min(pair[i][2] for pair in tries) for i in range(len(games))]


server = subprocess.Popen([os.environ["PROGRAM"]], stdout=subprocess.PIPE)
try:
    server.stdout.readline()  # It prints a line when it's ready.
    token = call(None, "POST", "/join", {"name": "ann", "password": "a long password"})[1]["token"]
    slower = []
    for letters in ["a", "é", "ΐ", "한", "a\u0301\u0316"]:
        names = [(f"{i:02}" + letters * 38)[:40] for i in range(24)]
        games = [start_game(token, [names[0], names[-1]]), start_game(token, names)]
        for what, move in refused_moves(letters, names[-1]).items():
            short, long = time_on_each(token, games, *move)
            if long > 3 * short + 0.01:
                slower.append(f"{what} of {letters!a}: {short:.3f} s on 2 places, {long:.3f} on 24")
    assert not slower, "\n".join(slower)
finally:
    server.terminate()
    server.wait()
