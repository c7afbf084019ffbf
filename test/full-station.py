#!/usr/bin/env python3
"""Fills the built server's catalogue, asks for the longest order, and lives through it day by day.

The check uses only what the API says, and none of the server's own projections."""
import calendar
import http.client
import json
import os
import random
import subprocess
import time
from datetime import date, datetime, timedelta, timezone
from decimal import Decimal

TOKEN = "a token for this script"
DAY = timedelta(days=1)
rng = random.Random(1)
today = datetime.now(timezone.utc).date()
ship = today + 730 * DAY
following_ship = ship + 731 * DAY
connection = http.client.HTTPConnection("127.0.0.1", int(os.environ["PORT"]), timeout=60)


def call(method, path, body=None, status=(200, 201)):
    headers = {"authorization": f"Bearer {TOKEN}", "content-type": "application/json"}
    connection.request(method, path, body and json.dumps(body, default=str), headers)
    reply = connection.getresponse()
    text = reply.read()
    assert reply.status in status, (method, path, reply.status, text)
    return json.loads(text, parse_float=Decimal)


def wait_for_server():
    for _ in range(600):
        try:
            return call("GET", "/supplies")
        except ConnectionError:
            connection.close()
            time.sleep(0.1)
    raise SystemExit("the server didn't start")


def details(number):
    litres = rng.randint(100, 2000)
    return {
        "name": f"Supply {number}",
        "units_per_case": rng.choice([1, 10, 24, 100]),
        "case_litres": litres / 100,
        "must_not_freeze": number % 4 != 0,
        "shelf_life_days": rng.choice([None, 31, 180, 365, 730, 3660]),
        "sea_freight": litres // 4 / 100,
        "air_freight": (litres * 3 + rng.randint(0, 2000)) / 100,
        "estimated_monthly_use": rng.randint(0, 120),
    }


def receive(supply, on, units, expires_on, **options):
    body = {"via": "count", "on": on, "units": units, "expires_on": expires_on}
    return call("POST", f"/supplies/{supply['id']}/receipts", body, **options)


def fill():
    supplies = [call("POST", "/supplies", details(number)) for number in range(2000)]
    assert call("POST", "/supplies", details(2000), [409])["code"] == "too_many_supplies"

    for _ in range(100):
        receive(supplies[0], today, 5, today + rng.randint(0, 1500) * DAY)
    assert receive(supplies[0], today, 5, ship, status=[409])["code"] == "too_many_lots"

    for supply in supplies[1:40]:
        receive(supply, today - 400 * DAY, 4000, today + rng.randint(-10, 1500) * DAY)
        for days_ago in range(20, 400, 30):
            use = {"reason": "used", "on": today - days_ago * DAY, "units": rng.randint(1, 200)}
            call("POST", f"/supplies/{supply['id']}/removals", use)
    return supplies


def need_on(day, by_month):
    need, days = by_month[day.month - 1], calendar.monthrange(day.year, day.month)[1]
    return need * day.day // days - need * (day.day - 1) // days


def live_through(supply, sea_cases, flights, start):
    """Checks that the need is met. Returns the cases on the shelf on the day of each flight."""
    by_month = call("GET", f"/supplies/{supply['id']}/forecast")["by_month"]
    per_case, life = supply["units_per_case"], supply.get("shelf_life_days")
    lots = [
        {"until": date.fromisoformat(lot["expires_on"]), "units": lot["remaining"], "sea": False}
        for lot in call("GET", f"/supplies/{supply['id']}/stock")["lots"]
    ]

    held, day = {}, start
    while day < following_ship or (life and any(lot["sea"] for lot in lots)):
        assert not any(lot["sea"] and lot["until"] < day for lot in lots), ("expired", supply)
        lots = [lot for lot in lots if lot["until"] >= day]
        if day in flights:
            until = day + (life - 1) * DAY if life else date.max
            if day == ship and sea_cases:
                lots.append({"until": until, "units": sea_cases * per_case, "sea": True})
            cases = flights[day].get(supply["id"], 0)
            lots.append({"until": until, "units": cases * per_case, "sea": False})
            lots.sort(key=lambda lot: lot["until"])
            held[day] = -(-sum(lot["units"] for lot in lots) // per_case)

        need = need_on(day, by_month)
        for lot in lots:
            used = min(need, lot["units"])
            lot["units"] -= used
            need -= used
        assert need == 0 or day >= following_ship, ("ran out", day, supply)
        lots = [lot for lot in lots if lot["units"]]
        day += DAY
    return held


def check(supplies, order, space):
    flights = {
        date.fromisoformat(month["from"]): {c["supply_id"]: c["cases"] for c in month["flight"]}
        for month in order["calendar"]
    }
    litres = dict.fromkeys(flights, 0)
    for supply, line in zip(supplies, order["supplies"], strict=True):
        held = live_through(supply, line["sea_cases"], flights, date.fromisoformat(order["made_on"]))
        for day, cases in held.items():
            litres[day] += cases * supply["case_litres"] * supply["must_not_freeze"]

    assert space - 20 < max(litres.values()) <= space
    assert list(litres.values()) == [month["heated_litres"] for month in order["calendar"]]


server = subprocess.Popen([os.environ["PROGRAM"]], env={**os.environ, "ADMIN_TOKEN": TOKEN})
try:
    wait_for_server()
    supplies = fill()
    space = 1_000_000
    call("PUT", "/station",
         {"heated_litres": space, "ship_on": ship, "following_ship_on": following_ship})
    assert len(call("GET", "/outlook")["supplies"]) == 2000

    began = time.monotonic()
    order = call("GET", f"/orders/{call('POST', '/orders')['id']}")
    print(f"The order took {time.monotonic() - began:.1f} s.")
    check(supplies, order, space)
finally:
    server.terminate()
    server.wait()
