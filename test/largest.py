#!/usr/bin/env python3
"""Runs the built server through five stories, each about a collector at some of their limits:

- a diarist removes a cellar that has a reading for every day since 1970
- a merchant fills the quota on logged days, and frees one
- a hoarder fills the quota on readings in a year, and thins them
- an archivist removes a full log
- a restaurant has all the bottles and readings that it may, and mustn't hold up a hobbyist

They share a server, so that it ends up holding all of their data, but no story needs another. To
run only some, pass their names. PROGRAM is the server's path and PORT is a free port.
"""
import statistics
import sys
from datetime import date, timedelta

from harness import (
    EPOCH, MAX_BOTTLES, MAX_READINGS, Hobbyist, Server, check_windows, full_uploads, seconds_for, sign_up, timed,
    times_of_day,
)

RED = {"producer": "Tempier", "vintage": 2020, "style": "full_red", "bottled_on": "2022-06-01"}
TODAYS_READING = f"{date.today()}T00:00:00Z 130"


def diarist(_server):
    client = sign_up("diarist@example.com")
    attic = client.add_cellar()
    sparse = "".join(f"{EPOCH + timedelta(i)}T12:00:00Z 150\n" for i in range((date.today() - EPOCH).days))
    timed("a reading for each day since 1970", lambda: client.upload(attic, sparse))
    timed("removing that cellar", lambda: client.call("DELETE", attic, status=204))


def merchant(server):
    client = sign_up("merchant@example.com")
    stores = [client.add_cellar() for _ in range(10)]

    # The allowance for rewriting logs has room for both quotas at once.
    logs = list(full_uploads({EPOCH + timedelta(i): 130 for i in range(20_000)}, times_of_day(25, 60)))
    receipts = timed("loading 200,000 days", lambda: [client.upload(store, log) for store in stores for log in logs])
    assert sum(receipt["added"] for receipt in receipts) == MAX_READINGS

    server.crash(client)
    assert timed("thinning 20,000 days", lambda: client.thin(stores[0], date.today())) == 20_000 * 23

    # Thinning freed no days, but a removal does.
    assert "200,000 days" in client.upload(stores[1], TODAYS_READING, status=409)["message"]
    assert client.remove(stores[2], EPOCH, EPOCH + timedelta(1)) == 25
    assert client.upload(stores[1], TODAYS_READING)["added"] == 1


def hoarder(server):
    client = sign_up("hoarder@example.com")
    vault, new_year = client.add_cellar(), date(2026, 1, 1)
    client.call("POST", f"{vault}/bottles", RED, 201)

    def check_vault(readings):
        client.settle(vault)
        assert client.call("GET", vault)["readings"] == readings
        assert client.bottles(vault)[0]["forecast"]["closes_on"] == "2045-12-26"

    # The sensor reports every six seconds.
    days, rest = divmod(MAX_READINGS, 14_400)
    for log in full_uploads({new_year + timedelta(i): 130 for i in range(days)}, times_of_day(14_400, 6)):
        client.upload(vault, log)
    client.upload(vault, next(full_uploads({new_year + timedelta(days): 130}, times_of_day(rest, 6))))
    assert "/logs/thin" in client.upload(vault, TODAYS_READING, status=409)["message"]
    check_vault(MAX_READINGS)
    assert timed("thinning a full log", lambda: client.thin(vault, "2027-01-01")) == 4_983_332
    check_vault(16_668)

    server.crash(client)
    check_vault(16_668)
    assert client.upload(vault, TODAYS_READING)["added"] == 1
    check_vault(16_669)


def archivist(_server):
    client = sign_up("archivist@example.com")
    archive = client.add_cellar()
    client.call("POST", f"{archive}/bottles", RED, 201)

    # The largest removal has every reading that's allowed, on nearly every day since 1970.
    for log in full_uploads({EPOCH + timedelta(i): 220 for i in range(20_000)}, times_of_day(250, 60)):
        client.upload(archive, log)
    client.upload(archive, TODAYS_READING, status=409)
    assert timed("removing a full log", lambda: client.remove(archive, EPOCH, date.today())) == MAX_READINGS
    client.settle(archive)
    check_windows(client.bottles(archive), {})
    assert client.upload(archive, TODAYS_READING)["added"] == 1


class Restaurant:
    """The steps of the restaurant's story. It has a reading every two minutes or so, for 8,000 days."""

    DAYS = 8_000
    TIMES = times_of_day(MAX_READINGS // DAYS, 138)
    OWN_DATES = {"drink_from": "2040-01-01", "drink_by": "2050-01-01"}

    def __init__(self):
        self.client = sign_up("bistro@example.com")
        self.cave = self.client.add_cellar()
        self.logged = {date(2004, 1, 1) + timedelta(i): 90 + i * 37 % 130 for i in range(self.DAYS)}

    def fill_quotas(self):
        def add(client, number):
            client.add_bottle(self.cave, number)

        timed("adding 50,000 bottles", lambda: self.client.in_parallel(add, range(MAX_BOTTLES)))
        self.client.add_bottle(self.cave, 0, status=409)

        for log in full_uploads(self.logged, self.TIMES):
            timed("a full upload", lambda: self.client.upload(self.cave, log))
        assert self.client.call("GET", self.cave)["readings"] == MAX_READINGS
        self.client.upload(self.cave, "2003-01-01T00:00:00Z 130", status=409)
        self.client.settle(self.cave)

    def start_recomputing_beside(self, hobbyist):
        """Correcting the last day moves most of the windows."""
        last_day = max(self.logged)
        self.logged[last_day] = 200
        self.client.upload(self.cave, next(full_uploads({last_day: 200}, self.TIMES)))
        timed("the hobbyist's forecast", hobbyist.get_forecast)
        assert not self.client.call("GET", self.cave)["up_to_date"], "the hobbyist waited for the restaurant"
        hobbyist.check_window()

    def checked_bottles(self):
        timed("the restaurant's forecasts", lambda: self.client.settle(self.cave))
        bottles = timed("listing them", lambda: self.client.bottles(self.cave))
        assert len(bottles) == MAX_BOTTLES and all(bottle["forecast"] for bottle in bottles)
        check_windows(bottles[::499] + bottles[-1:], self.logged)
        return bottles

    def set_dates(self, bottles):
        def put(client, bottle):
            client.call("PUT", f"{self.cave}/bottles/{bottle['id']}/dates", self.OWN_DATES, 202)

        timed(f"setting the dates of {len(bottles):,}", lambda: self.client.in_parallel(put, bottles))

    def keep_rewriting_beside(self, hobbyist):
        """One small upload can touch every day that has a reading, and four senders keep sending it."""
        midnights = "".join(f"{day}T00:00:00Z {tenths}\n" for day, tenths in self.logged.items())

        def touch_every_day():
            assert self.client.upload(self.cave, midnights)["added"] == 0

        rewrite = seconds_for(touch_every_day)
        senders = [lambda client: client.upload_unless_busy(self.cave, midnights)] * 4
        usual = statistics.median(hobbyist.waits_beside(self.client, senders, seconds=8))
        print(f"touching every day: {rewrite:.2f} s, and the hobbyist's forecast meanwhile: {usual:.2f} s", flush=True)
        assert usual < rewrite / 2, "the hobbyist waited for the restaurant's uploads"

    def thin(self):
        """Of all the logs that are thinned here, this has the most hours."""
        removed = timed("thinning the restaurant's", lambda: self.client.thin(self.cave, date.today()))
        assert removed == MAX_READINGS - self.DAYS * 48

    def places_with_own_dates(self):
        self.client.settle(self.cave)
        forecasts = [bottle["forecast"] for bottle in self.client.bottles(self.cave)]
        own = (self.OWN_DATES["drink_from"], self.OWN_DATES["drink_by"])
        return [i for i, shown in enumerate(forecasts) if (shown["opens_on"], shown["closes_on"]) == own]


def restaurant(server):
    bistro, hobbyist = Restaurant(), Hobbyist()
    bistro.fill_quotas()
    bistro.start_recomputing_beside(hobbyist)
    server.crash(bistro.client, hobbyist.client)
    bottles = bistro.checked_bottles()

    # Its own dates outlast uploads, a crash and a thinning.
    bistro.set_dates(bottles[::10])
    bistro.keep_rewriting_beside(hobbyist)
    server.crash(bistro.client)
    bistro.thin()
    assert bistro.places_with_own_dates() == list(range(0, MAX_BOTTLES, 10))
    bistro.client.leave()


def main():
    stories = {story.__name__: story for story in (diarist, merchant, hoarder, archivist, restaurant)}
    with Server() as server:
        for name in sys.argv[1:] or stories:
            stories[name](server)


main()
