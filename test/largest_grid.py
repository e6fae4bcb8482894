#!/usr/bin/env python3
"""Starts the built server, rates every square of the largest grid from eight threads at once, and
checks what it recommends to the shop and to one machine, and what its replacement inherits."""
import concurrent.futures
import http.cookiejar
import json
import os
import subprocess
import time
import urllib.error
import urllib.request
import uuid

URL = os.environ["URL"]
ADMIN = {"email": "admin@example.com", "password": "a-long-password"}
browser = urllib.request.build_opener(urllib.request.HTTPCookieProcessor(http.cookiejar.CookieJar()))


def call(name, **arguments):
    headers = {"Content-Type": "application/json", "Origin": URL, "Idempotency-Key": str(uuid.uuid4())}
    request = urllib.request.Request(f"{URL}/_calls/{name}", json.dumps(arguments).encode(), headers)
    try:
        return json.loads(browser.open(request, timeout=30).read() or "null")
    except urllib.error.HTTPError as refusal:
        raise SystemExit(f"{name}: {refusal.code} {refusal.read()}")


def wait_for_server():
    for _ in range(300):
        try:
            return urllib.request.urlopen(f"{URL}/healthz")
        except OSError:
            time.sleep(0.1)
    raise SystemExit("The server didn't start.")


def rate(grid, square, machine_id):
    # The two fastest feeds are rough, so the third fastest is the last clean one.
    verdict = "rough" if square["setting"]["feed"] >= 9_999 else "clean"
    call("ratings/add", seen=grid, setting=square["setting"], verdict=verdict, note="語" * 300, machine_id=machine_id)


def check_largest_grid():
    call("account/sign_in", **ADMIN)
    setup = {
        "tool": "語" * 80,
        "metal": "語" * 60,
        "notes": "語" * 1_000,
        "speeds": "186,000 to 200,000 by 1,000",
        "feeds": "9,986 to 10,000 by 1",
    }
    grid_id = call("setup/add", setup=setup)
    machine = {"name": "語" * 80, "lowest_speed": "1", "top_speed": "200000", "top_feed": "10000"}
    machine_id = call("machine_setup/add", setup=machine)
    board = call("grids/one", id=grid_id)
    squares = [square for row in board["rows"] for square in row["squares"]]
    with concurrent.futures.ThreadPoolExecutor(8) as pool:
        list(pool.map(lambda square: rate(board["name"], square, machine_id), squares))

    board = call("grids/one", id=grid_id)
    assert [square["standing_ratings"] for row in board["rows"] for square in row["squares"]] == [1] * 225
    assert board["recommended"] == {"speed": 187_000, "feed": 9_997}, board["recommended"]

    narrower = machine | {"lowest_speed": "190,001", "top_feed": "9,995.999"}
    call("machine_setup/update", id=machine_id, change={"was": machine, "now": narrower})
    for advice in [call("grids/one", id=grid_id, machine_id=machine_id), *call("grids/list", machine_id=machine_id)["grids"]]:
        assert advice["recommended"] == {"speed": 191_000, "feed": 9_995}, advice["recommended"]
        assert not advice["is_not_yet_run"]

    # The wall chart only gives a time if these two agree.
    assert call("grids/dated_list", machine_id=machine_id)["listing"] == call("grids/list", machine_id=machine_id)

    saved = call("setup/saved", id=grid_id)["setup"]
    call("setup/update", id=grid_id, is_confirmed=True, change={"was": saved, "now": saved | {"notes": "話" * 1_000}})
    call("setup/set_retired", id=grid_id, is_retired=True)

    # The replacement has one of the two rough feeds.
    fresh_id = call("setup/add", setup=setup | {"feeds": "9,985 to 9,999 by 1"})
    board = call("grids/one", id=fresh_id)
    assert [square.get("verdict") for row in board["rows"] for square in row["squares"]] == ["rough"] * 15 + [None] * 210
    assert [rating["setting"]["feed"] for rating in call("ratings/without_square", grid_id=fresh_id)] == [10_000] * 15


if __name__ == "__main__":
    settings = {"ADMIN_EMAIL": ADMIN["email"], "ADMIN_PASSWORD": ADMIN["password"]}
    server = subprocess.Popen([os.environ["PROGRAM"]], env=os.environ | settings)
    try:
        wait_for_server()
        check_largest_grid()
    finally:
        server.terminate()
        server.wait()
