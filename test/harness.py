"""What the scripts that run the built server share.

PROGRAM is the server's path and PORT is a free port.
"""
import http.client
import json
import os
import re
import subprocess
import threading
import time
from concurrent.futures import ThreadPoolExecutor
from datetime import date, timedelta

MAX_BOTTLES, MAX_READINGS, MAX_UPLOAD = 50_000, 5_000_000, 16 << 20
EPOCH = date(1970, 1, 1)
MULTIPART = "multipart/form-data; boundary=cut"
PASSWORD = "a long password"
STYLES = {}  # By name. `Server.start` fills it.


class Client:
    def __init__(self, token=""):
        self.token = token
        self.connection = http.client.HTTPConnection("127.0.0.1", int(os.environ["PORT"]))

    def reconnect(self):
        self.connection.close()  # The next request opens another.

    def send(self, method, path, body, content_type):
        headers = {"Content-Type": content_type} if body else {}
        if self.token:
            headers["Authorization"] = f"Bearer {self.token}"
        body = json.dumps(body) if isinstance(body, dict) else body
        self.connection.request(method, path, body, headers)
        reply = self.connection.getresponse()
        return reply.status, reply.read()

    def call(self, method, path, body=None, status=200, content_type="application/json"):
        replied, text = self.send(method, path, body, content_type)
        assert replied == status, (method, path, replied, text)
        return json.loads(text) if text else None

    def add_cellar(self):
        return "/cellars/" + self.call("POST", "/cellars", {"name": "Cave"}, 201)["id"]

    def add_bottle(self, cellar, number, status=201):
        bottled = date(2005, 1, 1) + timedelta(number % 7_000)
        bottle = {
            "producer": f"Domaine {number}".ljust(200, "."),
            "vintage": bottled.year - number % 3,
            "style": list(STYLES)[number % len(STYLES)],
            "bottled_on": str(bottled),
        }
        return self.call("POST", f"{cellar}/bottles", bottle, status)

    def upload(self, cellar, log, status=202):
        return self.call("POST", f"{cellar}/logs", form_with(log), status, MULTIPART)

    def upload_unless_busy(self, cellar, log):
        status, text = self.send("POST", f"{cellar}/logs", form_with(log), MULTIPART)
        assert status in (202, 429), (status, text)

    def thin(self, cellar, before):
        return self.call("POST", f"{cellar}/logs/thin", {"before": str(before)}, 202)["removed"]

    def remove(self, cellar, first, before):
        return self.call("POST", f"{cellar}/logs/remove", {"from": str(first), "before": str(before)}, 202)["removed"]

    def settle(self, cellar):
        wait_for(lambda: self.call("GET", cellar)["up_to_date"])

    def bottles(self, cellar):
        found, cursor = [], ""
        while cursor is not None:
            page = self.call("GET", f"{cellar}/bottles?limit=1000&from={cursor}")
            found, cursor = found + page["bottles"], page["next"]
        return found

    def leave(self):
        self.call("DELETE", "/me", {"password": PASSWORD}, 204)

    def in_parallel(self, work, items, threads=16):
        """Returns each `work(client, item)`. Each thread has a client of its own, for this collector."""
        local = threading.local()

        def connect():
            local.client = Client(self.token)

        with ThreadPoolExecutor(threads, initializer=connect) as pool:
            return list(pool.map(lambda item: work(local.client, item), items))


class Hobbyist:
    """A collector with one bottle, whom no restaurant may hold up."""

    def __init__(self):
        self.client = sign_up("ann@example.com")
        self.rack = self.client.add_cellar()
        self.client.add_bottle(self.rack, 0)

    def get_forecast(self):
        self.client.upload(self.rack, "2010-01-01T00:00:00Z 180")
        self.client.settle(self.rack)

    def check_window(self):
        check_windows(self.client.bottles(self.rack), {date(2010, 1, 1): 180})

    def waits_beside(self, restaurant, chores, seconds):
        """Times forecasts, while the restaurant repeats each `chore(client)` without pause, all at once."""
        end, waits = time.monotonic() + seconds, []

        def repeat(client, chore):
            while time.monotonic() < end:
                chore(client)

        with ThreadPoolExecutor(1) as background:
            busy = background.submit(restaurant.in_parallel, repeat, chores, len(chores))
            while time.monotonic() < end:
                time.sleep(0.2)
                waits.append(seconds_for(self.get_forecast))
            busy.result()
        return waits


def form_with(log):
    head = '--cut\r\nContent-Disposition: form-data; name="log"; filename="a.log"\r\n\r\n'
    return f"{head}{log}\r\n--cut--\r\n".encode()


def wait_for(condition):
    deadline = time.monotonic() + 120
    while not (result := condition()):
        assert time.monotonic() < deadline, "timed out"
        time.sleep(0.005)
    return result


def timed(what, action):
    began = time.monotonic()
    result = action()
    print(f"{what}: {time.monotonic() - began:.2f} s", flush=True)
    return result


def seconds_for(action):
    began = time.monotonic()
    action()
    return time.monotonic() - began


class Server:
    """Runs for as long as a `with` block, and then has to stop cleanly."""

    def __enter__(self):
        self.start()
        return self

    def __exit__(self, failure, *_):
        try:
            if not failure:
                self.process.terminate()
                assert self.process.wait(30) == 0
        finally:
            self.process.kill()

    def start(self):
        settings = {**os.environ, "SMTP": "log", "MAIL_FROM": "cellar@example.com"}
        with open("server.log", "a") as log:
            self.process = subprocess.Popen([os.environ["PROGRAM"]], env=settings, stdout=subprocess.PIPE, stderr=log)
        assert self.process.stdout.readline(), "the server didn't start"
        STYLES.update({style["name"]: style for style in Client().call("GET", "/styles")["styles"]})

    def crash(self, *clients):
        """Kills the server, starts it again and reconnects these clients. That renews every allowance."""
        self.process.kill()
        self.process.wait()
        timed("starting again", self.start)
        for client in clients:
            client.reconnect()


def sign_up(email):
    def codes():
        with open("server.log") as log:
            return re.findall(r"to sign up: ([\w-]{14})", log.read())

    earlier = len(codes())
    Client().call("POST", "/codes", {"email": email}, 202)
    code = wait_for(lambda: codes()[earlier:])[0]
    form = {"email": email, "password": PASSWORD, "code": code}
    return Client(Client().call("POST", "/join", form, 201)["token"])


def model(bottle, temperatures):
    """Ages a bottle a day at a time, as README.md describes. A day has one temperature."""
    style = STYLES[bottle["style"]]
    day = bottled = date.fromisoformat(bottle["bottled_on"])
    age = max((bottled - date(bottle["vintage"] + 1, 1, 1)).days, 0) * 6_400
    tenths, opens = 130, None
    for logged in sorted(temperatures):
        if logged <= bottled:
            tenths = temperatures[logged]
    while True:
        if opens and age >= (style["min_age_days"] + style["span_days"]) * 6_400:
            return str(opens), str(day)
        if not opens and min(age // 6_400, (day - bottled).days) >= style["min_age_days"]:
            opens = day
        tenths = temperatures.get(day, tenths)
        doublings, rest = divmod(tenths - 130, 100)
        age += int(64 * 2.0**doublings) * (100 + rest)
        day += timedelta(1)


def check_windows(bottles, temperatures):
    for bottle in bottles:
        forecast = bottle["forecast"]
        assert (forecast["opens_on"], forecast["closes_on"]) == model(bottle, temperatures), bottle


def full_uploads(temperatures, times_of_day):
    """Yields logs that are as large as an upload may be."""
    days, size = [], 0
    for day, tenths in temperatures.items():
        lines = f"{day}T" + f"Z {tenths}\n{day}T".join(times_of_day) + f"Z {tenths}\n"
        if size + len(lines) > MAX_UPLOAD - 200:
            yield "".join(days)
            days, size = [], 0
        days.append(lines)
        size += len(lines)
    yield "".join(days)


def times_of_day(count, step):
    return [time.strftime("%H:%M:%S", time.gmtime(i * step)) for i in range(count)]
