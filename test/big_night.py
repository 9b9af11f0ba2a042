#!/usr/bin/env python3
"""Runs the built server through a shuffled night, a kill, its largest inputs, a flood and an outage."""
import http.client
import json
import os
import random
import subprocess
import time
import urllib.parse
import uuid
from concurrent.futures import ThreadPoolExecutor

PORT = int(os.environ["PORT"])
TOKEN = "engineer-token-for-this-script"
START_MS = 1_733_508_000_000  # 2024-12-06T18:00:00Z
MAX_SEQ, MAX_BATCH = 25_000, 1000


def send(method, path, body, address=None):
    connection = http.client.HTTPConnection("127.0.0.1", PORT, timeout=60)
    headers = {"content-type": "application/json"}
    if method != "POST":
        headers["authorization"] = f"Bearer {TOKEN}"
    if address:
        headers["x-forwarded-for"] = address
    connection.request(method, path, body and json.dumps(body), headers)
    reply = connection.getresponse()
    text = reply.read()
    connection.close()
    return reply.status, text


def call(method, path, body=None, status=200, address=None):
    got, text = send(method, path, body, address)
    assert got == status, (method, path, got, text[:300])
    return json.loads(text)


def start(**settings):
    server = subprocess.Popen([os.environ["PROGRAM"]], env={
        **os.environ,
        **settings,
        "DATA": "data",
        "EDITOR_TOKENS": "aino:editor-token-for-this-script",
        "ENGINEER_TOKENS": f"eero:{TOKEN}",
    })
    for _ in range(300):
        try:
            call("GET", "/broadcasts")
            return server
        except ConnectionError:
            time.sleep(0.1)
    server.kill()
    raise SystemExit("the server didn't start")


def register(broadcast):
    listing = {"title": broadcast, "starts_at": "2024-12-06T18:00:00Z", "ends_at": "2024-12-06T19:00:00Z"}
    call("PUT", f"/broadcasts/{broadcast}", listing, 201)


def numbered(events):
    return [{"seq": i + 1, "at_ms": START_MS + ms, "type": kind} for i, (ms, kind) in enumerate(events)]


def post(broadcast, player, device, events, status=200, address=None):
    path = f"/broadcasts/{broadcast}/players/{uuid.UUID(int=player)}/events"
    return call("POST", path, {"device": device, "events": events}, status, address)


def reports(broadcast):
    return {name: call("GET", f"/broadcasts/{broadcast}/{name}")
            for name in ["totals", "devices", "audience", "stalls?limit=500", "quality"]}


def post_a_night(players):
    """Sends the same events to two broadcasts: in order to one, and shuffled to the other."""
    posts = []
    for player in range(players):
        events = [(0, "play"), (700, "buffer_ready"), (9000, "seek"), (9010, "buffer_empty"),
                  (9400, "buffer_ready"), (40_000, "buffer_empty"), (42_000, "heartbeat")]
        if player % 4:
            events += [(42_000, "buffer_ready"), (60_000, "end")]
        events = numbered([(ms + player * 10, kind) for ms, kind in events])
        device = f"device-{player % 3}"
        post("ordered", player, device, events)
        posts += [("shuffled", player, device, events[i:i + 3]) for i in range(0, len(events), 2)]
    random.Random(1).shuffle(posts)
    with ThreadPoolExecutor(16) as pool:
        list(pool.map(lambda args: post(*args), posts))


def check_the_night(players):
    ordered = reports("ordered")
    assert reports("shuffled") == ordered
    totals = ordered["totals"]
    assert sum(totals["times"].values()) == totals["length_ms"]
    assert totals["times"]["stalled_ms"] == 2000 * players, totals
    assert totals["times"]["seeking_ms"] == 400 * players, totals
    assert totals["startups"]["wait_ms"] == 700 * players, totals
    assert totals["stalls"]["ended_in_leaving"] == players // 4, totals
    assert ordered["audience"]["peak"]["viewers"] == players
    assert ordered["quality"]["overall"]["times"] == totals["times"]


def check_the_limits():
    register("limits")
    most_stalls = [(0, "play")] + [(i * 10, "buffer_ready" if i % 2 else "buffer_empty") for i in range(1, MAX_SEQ)]
    most_sessions = [(0, "play")] + [(i * 100_000, "heartbeat") for i in range(1, MAX_SEQ)]
    for player, events in enumerate([numbered(most_stalls), numbered(most_sessions)]):
        # Last first, so that every post rebuilds the player's sessions.
        for first in reversed(range(0, MAX_SEQ, MAX_BATCH)):
            receipt = post("limits", player, "ä" * 64, events[first:first + MAX_BATCH])
            time.sleep(0.25)  # Posts this costly use up an address's share of a period.
        assert receipt == {"next_seq": MAX_SEQ + 1}
        post("limits", player, "tv", events[:MAX_BATCH + 1], 400)

    limits = reports("limits")
    assert limits["totals"]["sessions"] == 1 + MAX_SEQ
    assert limits["totals"]["stalls"]["count"] == (MAX_SEQ - 1) // 2
    assert len(limits["stalls?limit=500"]["players"][0]["stalls"]) == (MAX_SEQ - 1) // 2
    for player, count in enumerate([1, MAX_SEQ]):
        assert len(call("GET", f"/broadcasts/limits/players/{uuid.UUID(int=player)}")["sessions"]) == count
    longest_curve = "/broadcasts/limits/audience?step_seconds=1&to=2024-12-07T21:46:40Z"
    curve = call("GET", longest_curve)
    assert len(curve["points"]) == 100_000
    assert call("GET", f"{longest_curve}&device={urllib.parse.quote('ä' * 64)}") == curve
    # The longest range there can be: 10,000 days.
    quality = call("GET", "/broadcasts/limits/quality?step_seconds=86400&to=2052-04-23T18:00:00Z&min_players=1")
    assert len(quality["points"]) == 10_000 and len(quality["incidents"]) == 1
    assert quality["overall"]["times"] == limits["totals"]["times"]
    assert quality["overall"]["startups"]["abandoned"] == 1


def check_the_most_waits():
    """Each player has as many silences or gaps as its numbers allow."""
    register("waits")
    dozing = numbered([(0, "play"), (1, "buffer_ready"), (2, "buffer_empty")]
                      + [(i // 2 * 100_000 + i % 2, "heartbeat") for i in range(2, MAX_SEQ - 1)])
    retrying = numbered([(i * 100_000, "play") for i in range(MAX_SEQ)])
    lossy = numbered([(0, "play")] + [(i * 10, "heartbeat" if i % 4 else "buffer_empty") for i in range(1, MAX_SEQ)])[::2]
    for player, (device, events) in enumerate([("dozing", dozing), ("retrying", retrying), ("lossy", lossy)]):
        for first in range(0, len(events), MAX_BATCH):
            address = f"198.19.{player}.{first // MAX_BATCH}"
            post("waits", player, device, events[first:first + MAX_BATCH], address=address)

    totals = {each["device"]: each["totals"] for each in reports("waits")["devices"]["devices"]}
    assert totals["dozing"]["stalls"] == {"count": 1, "longest_ms": 0, "ended_in_leaving": 1}
    assert totals["dozing"]["times"]["stalled_ms"] == MAX_SEQ // 2 - 2
    assert totals["retrying"]["startups"]["abandoned"] == MAX_SEQ
    assert totals["lossy"]["stalls"] == {"count": MAX_SEQ // 4 - 1, "longest_ms": 20, "ended_in_leaving": 0}

    # By the second, each of the first hundred tries is an incident of its own.
    query = "step_seconds=1&to=2024-12-06T20:46:40Z&min_players=1&device=retrying"
    incidents = call("GET", f"/broadcasts/waits/quality?{query}")["incidents"]
    assert [each["worst_device"] for each in incidents] == ["retrying"] * 100


def check_a_flood():
    """Keeps dating the first event of the player with the most sessions earlier, in tiny posts."""
    path = f"/broadcasts/limits/players/{uuid.UUID(int=1)}/events"
    began, statuses = time.monotonic(), []
    while len(statuses) < 100:
        events = numbered([(-1 - len(statuses), "play")])
        statuses.append(send("POST", path, {"device": "tv", "events": events})[0])

    # Each that's accepted replays 25,000 events and writes most of a megabyte, while others wait.
    seconds = time.monotonic() - began
    assert statuses.count(200) <= 10 * (seconds + 0.5), (statuses.count(200), seconds)
    assert set(statuses) <= {200, 429}, statuses


def post_two_hours(player):
    """Everyone has a few short stalls, and one device in five is out from 19:00 to 19:03."""
    events = [(0, "play"), (500 + player % 1000, "buffer_ready"), (7_200_000, "end")]
    events += [(ms, "heartbeat") for ms in range(90_000, 7_200_000, 90_000)]
    for ms in range(10_000 + player * 30, 3_000_000, 600_000):
        events += [(ms, "buffer_empty"), (ms + 1500, "buffer_ready")]
    if player % 5 == 3:
        events += [(3_600_000, "buffer_empty"), (3_780_000, "buffer_ready")]
    address = f"198.18.{player // 256}.{player % 256}"
    post("outage", player, f"device-{player % 5}", numbered(sorted(events)), address=address)


def check_an_outage(players):
    register("outage")
    with ThreadPoolExecutor(16) as pool:
        list(pool.map(post_two_hours, range(players)))

    # The best of three, since other work may share the machine.
    seconds = []
    for _ in range(3):
        began = time.monotonic()
        report = call("GET", "/broadcasts/outage/quality?step_seconds=1&to=2024-12-06T20:00:00Z")
        seconds.append(time.monotonic() - began)
    assert min(seconds) < 1, seconds

    assert len(report["points"]) == 7200
    assert all(point["figures"]["length_ms"] == 1000 * players for point in report["points"])
    [incident] = report["incidents"]
    assert (incident["from"], incident["to"]) == ("2024-12-06T19:00:00.000Z", "2024-12-06T19:03:00.000Z")
    assert incident["worst_device"] == "device-3"
    assert incident["figures"]["stalled_players"] == players // 5
    assert incident["figures"]["stall_ppm"] == 200_000

    curve = call("GET", "/broadcasts/outage/audience?step_seconds=1&to=2024-12-06T20:00:00Z&device=device-3")
    assert [point["viewers"] for point in curve["points"]] == [players // 5] * 7200


server = start()
try:
    register("ordered")
    register("shuffled")
    post_a_night(400)
    server.kill()
    server.wait()
    server = start()
    check_the_night(400)
    check_the_limits()
    check_a_flood()
    server.kill()
    server.wait()
    server = start(STET_BEHIND_PROXY="http")  # so that each player can have its own address
    check_the_most_waits()
    check_an_outage(20_000)
finally:
    server.kill()
    server.wait()
