#!/usr/bin/env python3
"""Runs the built server with a restaurant whose bottles have been through all of its cellars.

It has 100 cellars, each with 50,000 readings and 500 bottles, and every bottle has 20 stays. While
it uploads and moves without pause, a hobbyist has to be up to date within a second. This takes a
few minutes, so the gate doesn't run it. After `stet build`, run it from an empty folder, with the
server's path in PROGRAM and a free port in PORT.
"""
import itertools
import pathlib
import statistics
import sys
from datetime import date, timedelta
from functools import partial

sys.path.insert(0, str(pathlib.Path(__file__).resolve().parent.parent / "test"))
from harness import Hobbyist, Server, check_windows, full_uploads, sign_up, timed, times_of_day

CELLARS, GROUPS, GROUP_SIZE = 100, 5, 100
FIRST_DAY, LOGGED_DAYS = date(2021, 7, 1), 2_000

# The last bottle is bottled before the first of these.
MOVE_DAYS = [date(2024, 4, 1) + timedelta(40 * i) for i in range(19)]


def id_of(cellar):
    return cellar.rsplit("/")[-1]


def move(client, ids, source, to, on):
    wanted = {"to": id_of(to), "on": str(on), "bottles": ids}
    assert client.call("POST", f"{source}/moves", wanted, 202)["moved"] == len(ids)


def route_to(home, group):
    """Each of a cellar's groups comes through other cellars, so that it needs nearly every log."""
    return [cellars[(home + 20 * group + 1 + i) % CELLARS] for i in range(19)] + [cellars[home]]


def stock(client, home):
    """Returns the ids of the bottles that end up in this cellar."""
    stocked = []
    for group in range(GROUPS):
        route, first = route_to(home, group), (home * GROUPS + group) * GROUP_SIZE
        ids = [client.add_bottle(route[0], first + i)["id"] for i in range(GROUP_SIZE)]
        for source, to, on in zip(route, route[1:], MOVE_DAYS):
            move(client, ids, source, to, on)
        stocked += ids
    return stocked


def upload_to_next(turns, client):
    """Sends a reading again to the cellar whose turn it is, since the quota has no room for new ones."""
    cellar = cellars[next(turns) % CELLARS]
    client.upload_unless_busy(cellar, f"{FIRST_DAY}T00:00:00Z {logs[cellar][FIRST_DAY]}")


def move_and_return(home, client):
    """Moves a cellar's 500 bottles to the cellar 20 further on, where none has a stay, and back."""
    move(client, stocks[home], cellars[home], cellars[(home + 20) % CELLARS], MOVE_DAYS[-1])
    move(client, stocks[home], cellars[(home + 20) % CELLARS], cellars[home], MOVE_DAYS[-1])


def longest_wait(senders):
    """Times the hobbyist again and again, while that many upload and as many move."""
    uploads = [partial(upload_to_next, itertools.count(i, senders)) for i in range(senders)]
    moves = [partial(move_and_return, i) for i in range(senders)]
    times = hobbyist.waits_beside(bistro, uploads + moves, seconds=15)
    print(f"the hobbyist beside {senders} of each: {statistics.median(times):.2f} s, and {max(times):.2f} s at most", flush=True)
    return max(times)


def temperatures_of(bottle):
    """The temperature of each day, in the cellar where the bottle was then."""
    found = {}
    for stay in bottle["stays"]:
        began = date.fromisoformat(stay["from"])
        log = logs[f"/cellars/{stay['cellar']}"]
        found.update({day: tenths for day, tenths in log.items() if day >= began})
    return found


with Server() as server:
    bistro, hobbyist = sign_up("bistro@example.com"), Hobbyist()
    cellars = [bistro.add_cellar() for _ in range(CELLARS)]
    logs = {
        cellar: {FIRST_DAY + timedelta(i): 90 + (i * 37 + number * 11) % 130 for i in range(LOGGED_DAYS)}
        for number, cellar in enumerate(cellars)
    }
    for cellar, log in logs.items():
        bistro.upload(cellar, next(full_uploads(log, times_of_day(25, 60))))
    stocks = timed("adding and moving 50,000 bottles", lambda: bistro.in_parallel(stock, range(CELLARS), threads=8))

    hobbyist.client.reconnect()  # The server closes a connection that's been idle for long.
    waits = [longest_wait(senders) for senders in (1, 100)]
    assert max(waits) < 1, "the hobbyist waited for the restaurant"
    hobbyist.check_window()

    # The largest move, and a change to a log that nearly every cellar needs.
    bistro.reconnect()
    move(bistro, stocks[1], cellars[1], cellars[2], MOVE_DAYS[-1])
    timed("moving 1,000 bottles", lambda: move(bistro, stocks[1] + stocks[2], cellars[2], cellars[50], MOVE_DAYS[-1]))
    logs[cellars[7]] = {day: 230 for day in logs[cellars[7]]}
    log = next(full_uploads(logs[cellars[7]], times_of_day(25, 60)))
    timed("correcting a whole log", lambda: bistro.upload(cellars[7], log))
    timed("thinning it", lambda: bistro.thin(cellars[7], date.today()))

    server.crash(bistro)
    timed("the restaurant's forecasts", lambda: [bistro.settle(cellar) for cellar in cellars])
    bottles = [bottle for cellar in cellars for bottle in bistro.bottles(cellar)]
    assert sorted(bottle["id"] for bottle in bottles) == sorted(id for ids in stocks for id in ids)
    assert all(len(bottle["stays"]) == 20 for bottle in bottles)
    for bottle in bottles[::47]:
        check_windows([bottle], temperatures_of(bottle))

    bistro.leave()
