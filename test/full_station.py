#!/usr/bin/env python3
"""Runs the built server on a full station, and kills it to see what was saved.

The station is at every limit but that on trains, whose number is the optional argument.
"""
import http.client
import json
import os
import subprocess
import sys
import threading
import time
import unicodedata
from concurrent.futures import ThreadPoolExecutor
from datetime import datetime, timedelta, timezone

ADMIN = "an-admin-token-for-this-test"
STATION = "/stations/tokyo"
BARE_STATION = "/stations/s0"
PLATFORMS = [str(number) for number in range(1, 101)]
TRAINS = int(sys.argv[1]) if len(sys.argv) > 1 else 500  # a multiple of 100
NOW = datetime.now(timezone.utc)
thread_data = threading.local()


def start():
    settings = dict(os.environ, ADMIN_TOKENS=f"aki:{ADMIN}")
    with open("server.log", "a") as log:
        server = subprocess.Popen(
            [os.environ["PROGRAM"]], env=settings, stdout=subprocess.PIPE, stderr=log
        )
    assert server.stdout.readline(), "the server didn't start"
    return server


def call(method, path, body=None, status=200, token=ADMIN):
    if not hasattr(thread_data, "connection"):
        thread_data.connection = http.client.HTTPConnection("127.0.0.1", int(os.environ["PORT"]))
    headers = {"authorization": f"Bearer {token}", "content-type": "application/json"}
    sent = None if body is None else json.dumps(body, ensure_ascii=False).encode()
    thread_data.connection.request(method, path, sent, headers)
    reply = thread_data.connection.getresponse()
    text = reply.read()
    assert reply.status == status, (method, path, reply.status, text[:300])
    return json.loads(text)


def timed(what, work):
    """Runs `work` in a new thread, so that it never gets a connection that has gone stale."""
    began = time.monotonic()
    with ThreadPoolExecutor(1) as pool:
        result = pool.submit(work).result()
    print(f"{what}: {time.monotonic() - began:.2f} s")
    return result


def in_parallel(work, items):
    with ThreadPoolExecutor(16) as pool:
        return list(pool.map(work, items))


def bilingual(ja_long, ja_short, en_long, en_short):
    return {"ja": {"long": ja_long, "short": ja_short}, "en": {"long": en_long, "short": en_short}}


LONGEST_JA, LONGEST_EN = "運転を見合わせます。" * 30, "No trains." * 30
LONGEST = bilingual(LONGEST_JA, LONGEST_JA, LONGEST_EN, LONGEST_EN)


def add_display(number):
    """The first is the smallest that there can be, and the second is the largest. Half have a walk."""
    setups = [{"columns": 10, "rows": 1}, {"columns": 200, "rows": 40}]
    usual = {"columns": 32, "rows": 3, "platforms": [PLATFORMS[number % 100]]}
    setup = setups[number] if number < len(setups) else usual
    setup["walk_minutes"] = 30 if number % 2 else 0
    path = f"{STATION}/displays/d{number}"
    call("PUT", path, setup, 201)
    return setup, call("POST", f"{path}/token", status=201)["token"]


def add_moved_train(number):
    train = {
        "time": (NOW + timedelta(minutes=30 + number % 120)).isoformat(),
        "platform": PLATFORMS[number % 100],
        "destination": bilingual(LONGEST_JA, "大井", LONGEST_EN, "Oi"),
        "service": LONGEST,
        "delay_minutes": 1440,
    }
    added = call("POST", f"{STATION}/departures", train, 201)
    moved = dict(train, platform=PLATFORMS[number % 100 - 1])
    call("PATCH", f"{STATION}/departures/{added['id']}", moved)


def add_heaviest_train(number):
    """Each of its wordings has as many bytes as it can, which takes a station with no displays."""
    text = bilingual(*["𠮷" * 300] * 4)
    train = {
        "time": (NOW + timedelta(hours=2)).isoformat(),
        "platform": PLATFORMS[number % 100],
        "destination": text,
        "service": text,
    }
    call("POST", f"{BARE_STATION}/departures", train, 201)


def add_notice(number):
    """It names about as many platforms as a request's body can hold."""
    elsewhere = [{"station": f"s{i}", "platforms": PLATFORMS[:75]} for i in range(499)]
    places = [{"station": "tokyo"}] + elsewhere
    notice = {"urgent": number < 20, "places": places, "text": LONGEST}
    added = call("POST", "/notices", notice, 201)
    call("PATCH", f"/notices/{added['id']}", notice)


def fill():
    call("PUT", STATION, {"platforms": PLATFORMS}, 201)
    in_parallel(lambda i: call("PUT", f"/stations/s{i}", {"platforms": PLATFORMS}, 201), range(499))
    displays = in_parallel(add_display, range(500))
    in_parallel(add_moved_train, range(TRAINS))
    in_parallel(add_heaviest_train, range(TRAINS))
    in_parallel(add_notice, range(40))
    return displays


def cells(row):
    return sum(2 if unicodedata.east_asian_width(c) in "WFA" else 1 for c in row)


def check_poll(display, held=False):
    setup, token = display
    cycle = call("POST", "/poll", {}, token=token)
    for page in cycle["pages"]:
        for rows in (page["rows"], page["fallback"]):
            assert 1 <= len(rows) <= setup["rows"], page
            assert all(cells(row) <= setup["columns"] for row in rows), page

    def text_of(kind, language):
        pages = [p for p in cycle["pages"] if (p["kind"], p["language"]) == (kind, language)]
        return "".join(row for page in pages for row in page["rows"]).replace(" ", "")

    assert text_of("urgent", "ja") == LONGEST_JA * 20
    assert text_of("urgent", "en") == LONGEST_EN.replace(" ", "") * 20
    trains = text_of("departures", "ja")
    changes = trains.count("番線に変更") + trains.count("→")
    assert changes == (TRAINS // 50 if "platforms" in setup else TRAINS), changes
    assert trains.count("時刻未定") == (changes if held else 0)
    assert trains.count("1440分") == (0 if held else changes)


def switch_all(station, verb):
    wanted = PLATFORMS if verb == "suspend" else []
    assert call("POST", f"{station}/{verb}", {}) == {"suspended": wanted}


def count_held(station):
    count, cursor = 0, ""
    while cursor is not None:
        page = call("GET", f"{station}/departures?held=true&limit=200&from={cursor}")
        count, cursor = count + len(page["items"]), page["next"]
    return count


def catch_up(display):
    _, token = display
    reply = call("POST", "/poll", {}, token=token)
    report = {"showing": reply["version"], "last_reply_at": reply["issued_at"]}
    call("POST", "/poll", report, token=token)
    return reply["issued_at"]


server = start()
try:
    displays = timed("filling the station", fill)
    server.kill()
    server.wait()
    server = timed("restarting", start)
    timed("polling the smallest display", lambda: check_poll(displays[0]))
    timed("polling the largest display", lambda: check_poll(displays[1]))
    timed("polling 20 others", lambda: [check_poll(display) for display in displays[2:22]])
    replied_at = timed("catching one up", lambda: catch_up(displays[2]))
    search = timed("searching 500 displays", lambda: call("GET", "/displays?status=current"))
    assert [(it["id"], it["last_reply_at"]) for it in search["items"]] == [("d2", replied_at)]
    timed("saving the station", lambda: call("PUT", STATION, {"platforms": PLATFORMS}))
    timed("saving a display", lambda: call("PUT", f"{STATION}/displays/d0", displays[0][0]))
    for path in (f"{STATION}/departures", "/notices", "/stations"):
        assert timed(f"listing {path}", lambda: call("GET", f"{path}?limit=200"))["items"]
    for station in (STATION, BARE_STATION):
        timed(f"suspending {station}", lambda: switch_all(station, "suspend"))
    server.kill()
    server.wait()
    server = timed("restarting", start)
    timed("polling 3 with every train held", lambda: [check_poll(it, True) for it in displays[:3]])
    for station in (STATION, BARE_STATION):
        assert timed("listing every held train", lambda: count_held(station)) == TRAINS
        timed(f"resuming {station}", lambda: switch_all(station, "resume"))
        assert timed("finding none held", lambda: count_held(station)) == 0
    server.terminate()
    assert server.wait(30) == 0, "the server didn't stop cleanly"
finally:
    server.kill()
