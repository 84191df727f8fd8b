#!/usr/bin/env python3
"""Runs the built server with a restaurant at its limits, and a hobbyist beside it.

It checks the windows against a model of its own, and kills the server during a recomputation.
PROGRAM is the server's path and PORT is a free port.
"""
import statistics
import time
from concurrent.futures import ThreadPoolExecutor
from datetime import date, timedelta

from harness import (
    EPOCH, MAX_BOTTLES, MAX_READINGS, MULTIPART, Client, check_windows, form_with, full_uploads, seconds_for,
    sign_up, start, timed, times_of_day,
)


def fill_with_bottles(client, cellar):
    def add_share(first):
        own = Client(client.token)
        for number in range(first, MAX_BOTTLES, 16):
            own.add_bottle(cellar, number)

    with ThreadPoolExecutor(16) as pool:
        list(pool.map(add_share, range(16)))


def set_dates(client, cellar, bottles, dates):
    def set_share(first):
        own = Client(client.token)
        for bottle in bottles[first::16]:
            own.call("PUT", f"{cellar}/bottles/{bottle['id']}/dates", dates, 202)

    with ThreadPoolExecutor(16) as pool:
        list(pool.map(set_share, range(16)))


def usual_time_while_uploading(client, cellar, log, action):
    """Times an action again and again, while four senders upload a log without pause."""
    end, form = time.monotonic() + 8, form_with(log)

    def keep_sending():
        own = Client(client.token)
        while time.monotonic() < end:
            status, text = own.send("POST", f"{cellar}/logs", form, MULTIPART)
            assert status in (202, 429), (status, text)

    with ThreadPoolExecutor(4) as pool:
        senders, times = [pool.submit(keep_sending) for _ in range(4)], []
        while time.monotonic() < end:
            time.sleep(0.2)
            times.append(seconds_for(action))
        for sender in senders:
            sender.result()
    return statistics.median(times)


server = start()
try:
    bistro, ann = sign_up("bistro@example.com"), sign_up("ann@example.com")
    cave, rack = bistro.add_cellar(), ann.add_cellar()
    ann.add_bottle(rack, 0)

    timed("adding 50,000 bottles", lambda: fill_with_bottles(bistro, cave))
    bistro.add_bottle(cave, 0, status=409)

    # There's a reading every two minutes or so, for 8,000 days.
    logged = {date(2004, 1, 1) + timedelta(i): 90 + i * 37 % 130 for i in range(8_000)}
    for log in full_uploads(logged, times_of_day(MAX_READINGS // 8_000, 138)):
        timed("a full upload", lambda: bistro.upload(cave, log))
    assert bistro.call("GET", cave)["readings"] == MAX_READINGS
    bistro.upload(cave, "2003-01-01T00:00:00Z 130", status=409)
    bistro.settle(cave)

    # Correcting the last day moves most of the restaurant's windows.
    last_day = max(logged)
    logged[last_day] = 200
    bistro.upload(cave, next(full_uploads({last_day: 200}, times_of_day(625, 138))))
    timed("the hobbyist's forecast", lambda: (ann.upload(rack, "2010-01-01T00:00:00Z 180"), ann.settle(rack)))
    assert not bistro.call("GET", cave)["up_to_date"], "the hobbyist waited for the restaurant"
    check_windows(ann.bottles(rack), {date(2010, 1, 1): 180})

    server.kill()
    server.wait()
    server = timed("starting again", start)
    bistro, ann = Client(bistro.token), Client(ann.token)
    timed("the restaurant's forecasts", lambda: bistro.settle(cave))
    bottles = timed("listing them", lambda: bistro.bottles(cave))
    assert len(bottles) == MAX_BOTTLES and all(bottle["forecast"] for bottle in bottles)
    check_windows(bottles[::499] + bottles[-1:], logged)

    dates = {"drink_from": "2040-01-01", "drink_by": "2050-01-01"}
    timed("setting the dates of one in ten", lambda: set_dates(bistro, cave, bottles[::10], dates))

    # One small upload can touch every day that has a reading.
    midnights = "".join(f"{day}T00:00:00Z {tenths}\n" for day, tenths in logged.items())
    began = time.monotonic()
    assert bistro.upload(cave, midnights)["added"] == 0
    rewrite = time.monotonic() - began

    # A restaurant that keeps doing that mustn't keep the hobbyist waiting behind it.
    usual = usual_time_while_uploading(
        bistro, cave, midnights, lambda: (ann.upload(rack, "2010-01-01T00:00:00Z 180"), ann.settle(rack))
    )
    print(f"touching every day: {rewrite:.2f} s, and the hobbyist's forecast meanwhile: {usual:.2f} s", flush=True)
    assert usual < rewrite / 2, "the hobbyist waited for the restaurant's uploads"

    attic = ann.add_cellar()
    sparse = "".join(f"{EPOCH + timedelta(i)}T12:00:00Z 150\n" for i in range((date.today() - EPOCH).days))
    timed("a reading for each day since 1970", lambda: ann.upload(attic, sparse))
    timed("removing that cellar", lambda: ann.call("DELETE", attic, status=204))

    # The allowance for rewriting logs has room for both quotas at once.
    merchant = sign_up("merchant@example.com")
    logs = list(full_uploads({EPOCH + timedelta(i): 130 for i in range(20_000)}, times_of_day(25, 60)))
    stores = [merchant.add_cellar() for _ in range(10)]
    receipts = timed("loading 200,000 days", lambda: [merchant.upload(store, log) for store in stores for log in logs])
    assert sum(receipt["added"] for receipt in receipts) == MAX_READINGS

    # A sensor that reports every six seconds fills a log in a year, and thinning makes room.
    hoarder = sign_up("hoarder@example.com")
    vault, new_year = hoarder.add_cellar(), date(2026, 1, 1)
    red = {"producer": "Tempier", "vintage": 2020, "style": "full_red", "bottled_on": "2022-06-01"}
    hoarder.call("POST", f"{vault}/bottles", red, 201)

    def check_vault(readings):
        hoarder.settle(vault)
        assert hoarder.call("GET", vault)["readings"] == readings
        assert hoarder.bottles(vault)[0]["forecast"]["closes_on"] == "2045-12-26"

    days, rest = divmod(MAX_READINGS, 14_400)
    for log in full_uploads({new_year + timedelta(i): 130 for i in range(days)}, times_of_day(14_400, 6)):
        hoarder.upload(vault, log)
    hoarder.upload(vault, next(full_uploads({new_year + timedelta(days): 130}, times_of_day(rest, 6))))
    latest = f"{date.today()}T00:00:00Z 130"
    assert "/logs/thin" in hoarder.upload(vault, latest, status=409)["message"]
    check_vault(MAX_READINGS)
    assert timed("thinning a full log", lambda: hoarder.thin(vault, "2027-01-01")) == 4_983_332
    check_vault(16_668)

    server.kill()
    server.wait()
    server = start()
    bistro, merchant, hoarder = Client(bistro.token), Client(merchant.token), Client(hoarder.token)
    check_vault(16_668)
    assert hoarder.upload(vault, latest)["added"] == 1
    check_vault(16_669)

    # The restart renewed the allowances. These logs have the most days, and the most hours.
    assert timed("thinning 20,000 days", lambda: merchant.thin(stores[0], date.today())) == 20_000 * 23
    assert timed("thinning the restaurant's", lambda: bistro.thin(cave, date.today())) == MAX_READINGS - 8_000 * 48

    # The restaurant's dates have been through uploads, a kill and a thinning.
    bistro.settle(cave)
    windows = [(bottle["forecast"]["opens_on"], bottle["forecast"]["closes_on"]) for bottle in bistro.bottles(cave)]
    own = (dates["drink_from"], dates["drink_by"])
    assert [i for i, window in enumerate(windows) if window == own] == list(range(0, MAX_BOTTLES, 10))

    # Thinning freed none of the merchant's days, but a removal does.
    assert "200,000 days" in merchant.upload(stores[1], latest, status=409)["message"]
    assert merchant.remove(stores[2], EPOCH, EPOCH + timedelta(1)) == 25
    assert merchant.upload(stores[1], latest)["added"] == 1

    # The largest removal has every reading that's allowed, on nearly every day since 1970.
    archivist = sign_up("archivist@example.com")
    archive = archivist.add_cellar()
    archivist.call("POST", f"{archive}/bottles", red, 201)
    for log in full_uploads({EPOCH + timedelta(i): 220 for i in range(20_000)}, times_of_day(250, 60)):
        archivist.upload(archive, log)
    archivist.upload(archive, latest, status=409)
    assert timed("removing a full log", lambda: archivist.remove(archive, EPOCH, date.today())) == MAX_READINGS
    archivist.settle(archive)
    check_windows(archivist.bottles(archive), {})
    assert archivist.upload(archive, latest)["added"] == 1

    bistro.call("DELETE", "/me", {"password": "a long password"}, 204)
    server.terminate()
    assert server.wait(30) == 0
finally:
    server.kill()
