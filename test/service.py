"""Starts the built program for the scripts beside this file, and calls it."""
import contextlib
import datetime
import decimal
import json
import os
import subprocess
import time
import urllib.error
import urllib.request

ADMIN_TOKEN = "a token that is only for tests"
PRICES = {"daily": 1, "weekly": 4, "monthly": 12, "replacement": 50}
TODAY = datetime.datetime.now(datetime.timezone.utc).date()


def days_ago(days):
    return str(TODAY - datetime.timedelta(days=days))


def undated(lines):
    """The body of a count, or of any other ticket for today. Each line is a part and its pieces."""
    return {"lines": [{"part_id": part, "pieces": pieces} for part, pieces in lines]}


def ticket(days, lines):
    return {"date": days_ago(days), **undated(lines)}


def psql(statements):
    """Runs SQL straight on the database, as one transaction."""
    subprocess.run(["psql", "-q", os.environ["DATABASE_URL"], "-c", statements], check=True)


def cheapest(days, best=[0]):
    """One piece's rent, by a search through every mix of periods. `best` keeps earlier answers."""
    periods = [(1, PRICES["daily"]), (7, PRICES["weekly"]), (28, PRICES["monthly"])]
    for n in range(len(best), days + 1):
        best.append(min(best[max(n - length, 0)] + price for length, price in periods))
    return best[days]


class Server:
    def __init__(self, port):
        self.url = f"http://127.0.0.1:{port}"

    def call(self, path, body=None, token=ADMIN_TOKEN, method=None):
        """Returns the status and the reply. With no method, it's a POST if there's a body."""
        data = None if body is None else json.dumps(body).encode()
        headers = {"authorization": f"Bearer {token}", "content-type": "application/json"}
        request = urllib.request.Request(self.url + path, data, headers, method=method)
        try:
            reply = urllib.request.urlopen(request, timeout=90)
        except urllib.error.HTTPError as refusal:
            reply = refusal
        return reply.status, json.loads(reply.read(), parse_float=decimal.Decimal)

    def ok(self, path, body=None):
        status, reply = self.call(path, body)
        assert status in (200, 201), (path, status, reply)
        return reply

    def timed(self, path, body=None):
        began = time.monotonic()
        reply = self.ok(path, body)
        print(f"{time.monotonic() - began:5.2f} s  {path}", flush=True)
        return reply

    def add_part(self, name):
        return self.ok("/parts", {"name": name, "prices": PRICES})["id"]

    def rename(self, part, name):
        return self.call(f"/parts/{part}/name", {"name": name}, method="PUT")

    def add_site(self):
        """Returns the site's path, and its contractor's token."""
        account = self.ok("/accounts", {"name": "Ann", "role": "contractor"})["id"]
        site = self.ok("/sites", {"name": "Mill Lane", "contractor_id": account})["id"]
        return f"/sites/{site}", self.ok(f"/accounts/{account}/token", {})["token"]

    def bring_back(self, site, days, lines):
        pickup = self.ok(f"{site}/pickups", ticket(days, lines))["id"]
        self.ok(f"{site}/pickups/{pickup}/count", undated(lines))

    def hire_piecemeal(self, site, parts, days):
        """Delivers `days` pieces of each part that many days ago, and brings one of each back on every
        day up to yesterday, so one is still out. To save lines, the driver lists just the first part."""
        self.ok(f"{site}/deliveries", ticket(days, [(part, days) for part in parts]))
        for age in range(days - 1, 0, -1):
            pickup = self.ok(f"{site}/pickups", ticket(age, [(parts[0], 1)]))["id"]
            self.ok(f"{site}/pickups/{pickup}/count", undated((part, 1) for part in parts))


@contextlib.contextmanager
def serve(offset=0):
    port = int(os.environ["PORT"]) + offset
    settings = dict(os.environ, PORT=str(port), ADMIN_TOKEN=ADMIN_TOKEN)
    with open(f"server-{port}.log", "w+") as log:
        process = subprocess.Popen([os.environ["PROGRAM"]], env=settings, stderr=log)
        try:
            server = Server(port)
            deadline = time.monotonic() + 60
            while True:
                try:
                    urllib.request.urlopen(server.url + "/healthz", timeout=5)
                    break
                except OSError:
                    assert process.poll() is None and time.monotonic() < deadline, "it didn't start"
                    time.sleep(0.1)
            yield server
        except BaseException:
            log.seek(0)
            print("".join(log.readlines()[-15:]))
            raise
        finally:
            process.terminate()
            process.wait()
