#!/usr/bin/env python3
"""Fills the built server's catalogue, asks for the longest order, and lives through it day by day.

It does that with no reserve, then with more than the heated space can hold, and then in crates. It
works out the forecast and the flights itself. From the server it takes only the lots on hand and the
cases by sea.
Its dates follow the real clock, so src/order.tests tries other days of the year."""
import calendar
import http.client
import json
import os
import random
import subprocess
import time
from collections import Counter
from datetime import date, datetime, timedelta, timezone
from decimal import Decimal
from functools import cache
from itertools import groupby

TOKEN = "a token for this script"
DAY = timedelta(days=1)
rng = random.Random(1)
today = datetime.now(timezone.utc).date()
ship = today + 730 * DAY
following_ship = ship + 731 * DAY
connection = http.client.HTTPConnection("127.0.0.1", int(os.environ["PORT"]), timeout=60)


def call(method, path, body=None, status=(200, 201)):
    headers = {"authorization": f"Bearer {TOKEN}", "content-type": "application/json"}
    connection.request(method, path, body and json.dumps(body, default=str), headers)
    reply = connection.getresponse()
    text = reply.read()
    assert reply.status in status, (method, path, reply.status, text)
    return json.loads(text, parse_float=Decimal)


def wait_for_server():
    for _ in range(600):
        try:
            return call("GET", "/supplies")
        except ConnectionError:
            connection.close()
            time.sleep(0.1)
    raise SystemExit("the server didn't start")


def details(number):
    litres = rng.randint(100, 2000)
    return {
        "name": f"Supply {number}",
        "units_per_case": rng.choice([1, 10, 24, 100]),
        "case_litres": litres / 100,
        "must_not_freeze": number % 4 != 0,
        "shelf_life_days": rng.choice([None, 31, 180, 365, 730, 3660]),
        "sea_freight": litres // 4 / 100,
        "air_freight": (litres * 3 + rng.randint(0, 2000)) / 100,
        "estimated_monthly_use": rng.randint(0, 120),
    }


def receive(supply, on, units, expires_on, **options):
    body = {"via": "count", "on": on, "units": units, "expires_on": expires_on}
    return call("POST", f"/supplies/{supply['id']}/receipts", body, **options)


def fill():
    supplies = [call("POST", "/supplies", details(number)) for number in range(2000)]
    assert call("POST", "/supplies", details(2000), [409])["code"] == "too_many_supplies"

    for _ in range(100):
        receive(supplies[0], today, 5, today + rng.randint(0, 1500) * DAY)
    assert receive(supplies[0], today, 5, ship, status=[409])["code"] == "too_many_lots"

    for supply in supplies[1:40]:
        supply["first_received_on"] = today - rng.choice([100, 400, 1200]) * DAY
        supply["used"] = Counter()
        # Its one lot is never used up, but may have expired some months ago.
        days_left = rng.choice([rng.randint(-70, 0), rng.randint(0, 1500)])
        supply["stocked_through"] = today + days_left * DAY
        receive(supply, supply["first_received_on"], 9000, supply["stocked_through"])
        for days_ago in range(max(20, -days_left), (today - supply["first_received_on"]).days, 30):
            use = {"reason": "used", "on": today - days_ago * DAY, "units": rng.randint(1, 200)}
            call("POST", f"/supplies/{supply['id']}/removals", use)
            supply["used"][month_number(use["on"])] += use["units"]

    # Whatever today is, some lots expire in the months that today and the ships cut.
    for supply in supplies[40:240]:
        for cut in (today, ship, following_ship):
            receive(supply, today, rng.randint(1, 60), cut + rng.randint(-15, 15) * DAY)
    return supplies


def month_number(day):
    return day.year * 12 + day.month - 1


def ceil_div(amount, size):
    return -(-amount // size)


def month_start(number):
    return date(number // 12, number % 12 + 1, 1)


def needs(supply, on_record):
    by_month = [supply["estimated_monthly_use"]] * 12
    for month in range(12):
        if amounts := [supply["used"][each] for each in on_record if each % 12 == month]:
            by_month[month] = ceil_div(sum(amounts), len(amounts))
    return by_month


def forecast(supply, start):
    if "used" not in supply:
        return needs(supply, [])

    first = max(month_number(supply["first_received_on"] - DAY) + 1, min(supply["used"]))
    on_record = range(max(first, month_number(start) - 36), month_number(start))
    if not any(supply["used"][each] for each in on_record):
        return needs(supply, [])

    sure = [
        each for each in on_record
        if each != min(supply["used"]) and month_start(each + 1) - DAY <= supply["stocked_through"]
    ]
    return [max(pair) for pair in zip(needs(supply, on_record), needs(supply, sure))]


@cache
def daily_needs(year, month, need):
    days = calendar.monthrange(year, month)[1]
    return [need * (day + 1) // days - need * day // days for day in range(days)]


@cache
def months(start, end):
    """Returns the days from `start` until `end`, in a list for each month."""
    days = (start + at * DAY for at in range((end - start).days))
    return [list(group) for _, group in groupby(days, month_number)]


class Shelf:
    """Each lot is [last good day, units, came by sea], and the first to expire is first."""

    def __init__(self, supply, by_month, lots):
        self.supply, self.by_month, self.lots = supply, by_month, [list(lot) for lot in lots]
        self.needed = self.unmet = self.expired = 0

    def copy(self):
        return Shelf(self.supply, self.by_month, self.lots)

    def units(self):
        return sum(units for _, units, _ in self.lots)

    def receive(self, cases, day, by_sea=False):
        life = self.supply.get("shelf_life_days")
        until = day + (life - 1) * DAY if life else date.max
        if cases:
            self.lots.append([until, cases * self.supply["units_per_case"], by_sea])
            self.lots.sort(key=lambda lot: lot[0])

    def use(self, days):
        lots = self.lots
        needs = daily_needs(days[0].year, days[0].month, self.by_month[days[0].month - 1])
        for day in days:
            need = needs[day.day - 1]
            self.needed += need
            while need and lots:
                used = min(need, lots[0][1])
                lots[0][1] -= used
                need -= used
                if lots[0][1] == 0:
                    del lots[0]
            self.unmet += need
            while lots and lots[0][0] <= day:
                _, units, by_sea = lots.pop(0)
                assert not by_sea, ("expired", day, self.supply)
                self.expired += units

    def live_through(self, periods):
        """Returns the fewest cases that each month's flight needs, and the cases then held."""
        per_case, flown, held = self.supply["units_per_case"], [], []
        for days in periods:
            trial = self.copy()
            after = days[-1] + DAY
            for part in [days] + months(after, after + 7 * self.supply["weeks"] * DAY):
                trial.use(part)
            flown.append(ceil_div(trial.unmet, per_case))
            self.receive(flown[-1], days[0])
            held.append(ceil_div(self.units(), per_case))
            self.use(days)
        assert self.unmet == 0, ("ran out", self.supply)
        return flown, held


def settle(supplies, station_weeks, lowered_to):
    for supply in supplies:
        asked = supply.get("reserve_weeks", station_weeks)
        weeks = allowed = min(asked, (supply.get("shelf_life_days", 9999) - 31) // 7)
        if supply["must_not_freeze"] and "reserve_weeks" not in supply:
            weeks = min(allowed, lowered_to)
        limit = "heated_space" if weeks < allowed else "shelf_life" if weeks < asked else None
        supply.update(weeks=weeks, limit=limit)


def shelf_on(start, supply):
    lots = call("GET", f"/supplies/{supply['id']}/stock")["lots"]
    lots = [(date.fromisoformat(lot["expires_on"]), lot["remaining"], False) for lot in lots]
    return Shelf(supply, forecast(supply, start), [lot for lot in lots if lot[0] >= start])


def litres_with_no_ship(supplies):
    litres = Counter()
    for supply in supplies:
        if supply["must_not_freeze"]:
            shelf = shelf_on(today, supply)
            _, held = shelf.live_through(months(today, ship) + months(ship, following_ship))
            litres.update({at: cases * supply["case_litres"] for at, cases in enumerate(held)})
    return max(litres.values())


def runs_out_on(shelf, before):
    for days in before:
        for day in days:
            shelf.use([day])
            if shelf.unmet:
                return str(day)


def check_outlook(shelf, before, shown):
    """Lives until the ship, and returns what `live_through` does."""
    on_hand, runs_out = shelf.units(), runs_out_on(shelf.copy(), before)
    flown, held = shelf.live_through(before)
    expected = {
        "on_hand": on_hand,
        "to_fly": sum(flown) * shelf.supply["units_per_case"],
        "to_use": shelf.needed,
        "to_expire": shelf.expired,
        "left": shelf.units(),
        "first_flight_on": next((str(days[0]) for days, n in zip(before, flown) if n), None),
        "runs_out_on": runs_out,
    }
    assert {name: shown.get(name) for name in expected} == expected, (shown, expected)
    return flown, held


def check(supplies, outlook, order, space):
    start = date.fromisoformat(order["made_on"])
    before, year = months(start, ship), months(ship, following_ship)
    later = months(following_ship, ship + 3660 * DAY)
    shown_months = order["calendar"]
    assert [(month["from"], month["through"]) for month in shown_months] == [
        (str(days[0]), str(days[-1])) for days in before + year
    ]

    flights = [{cargo["supply_id"]: cargo for cargo in month["flight"]} for month in shown_months]
    litres = [0] * len(flights)
    sea_freight = air_freight = freight_with_no_ship = 0
    for supply, shown, line in zip(supplies, outlook["supplies"], order["supplies"], strict=True):
        for each in (shown, line):
            reserve = (each["reserve_weeks"], each.get("reserve_limited_by"))
            assert reserve == (supply["weeks"], supply["limit"]), each
        shelf = shelf_on(start, supply)
        assert line["months_forecast_at_zero"] == shelf.by_month.count(0), line
        flown_before, held_before = check_outlook(shelf, before, shown)
        assert line["units_left_at_ship"] == shelf.units(), line
        flown_with_no_ship, _ = shelf.copy().live_through(year)

        assert line["sea_cases"] == line["sea_crates"] * supply["cases_per_crate"], line
        assert line["sea_cases"] <= 2 * sum(flown_with_no_ship), line
        is_too_large = 0 < 2 * sum(flown_with_no_ship) < supply["cases_per_crate"]
        assert (line.get("sea_limited_by") == "crate_size") == is_too_large, line

        shelf = shelf.copy()
        shelf.receive(line["sea_cases"], ship, by_sea=True)
        flown, held = shelf.live_through(year)
        assert line["units_needed_in_year"] == shelf.needed, line
        assert line["air_cases_before_ship"] == sum(flown_before), line
        assert line["air_cases_after_ship"] == sum(flown), line
        for days in later:
            if supply.get("shelf_life_days") and any(by_sea for _, _, by_sea in shelf.lots):
                shelf.use(days)

        for month, (cases, cases_held) in enumerate(zip(flown_before + flown, held_before + held)):
            cargo = flights[month].get(supply["id"], {"cases": 0, "freight": 0})
            assert (cargo["cases"], cargo["freight"]) == (cases, cases * supply["air_freight"]), line
            litres[month] += cases_held * supply["case_litres"] * supply["must_not_freeze"]

        sea_freight += line["sea_cases"] * supply["sea_freight"]
        air_freight += sum(flown_before + flown) * supply["air_freight"]
        freight_with_no_ship += sum(flown_before + flown_with_no_ship) * supply["air_freight"]

    assert space - 20 < max(litres) <= space
    assert litres == [month["heated_litres"] for month in shown_months]
    assert (order["sea_freight"], order["air_freight"]) == (sea_freight, air_freight)
    assert order["freight_saved"] == freight_with_no_ship - sea_freight - air_freight
    assert order["is_best_use_of_space"] == (order["freight_above_best_at_most"] == 0)
    assert 0 <= order["freight_above_best_at_most"] < order["freight_saved"] / 100


def order_and_check(supplies, space, reserve_weeks):
    call("PUT", "/station", {"heated_litres": space, "reserve_weeks": reserve_weeks,
                             "ship_on": ship, "following_ship_on": following_ship})
    outlook = call("GET", "/outlook")

    began = time.monotonic()
    order = call("GET", f"/orders/{call('POST', '/orders')['id']}")
    print(f"The order took {time.monotonic() - began:.1f} s.")
    if outlook["today"] != order["made_on"]:  # Midnight came between them.
        outlook = call("GET", "/outlook")
    check(supplies, outlook, order, space)


server = subprocess.Popen([os.environ["PROGRAM"]], env={**os.environ, "ADMIN_TOKEN": TOKEN})
try:
    wait_for_server()
    supplies = fill()
    settle(supplies, station_weeks=0, lowered_to=0)
    order_and_check(supplies, 1_000_000, reserve_weeks=0)

    for supply in supplies[::5]:
        own = {"reserve_weeks": rng.randint(0, 13)}
        supply.update(call("PATCH", f"/supplies/{supply['id']}", own))
    # A third week would take tens of thousands of litres more.
    settle(supplies, station_weeks=6, lowered_to=2)
    order_and_check(supplies, int(litres_with_no_ship(supplies)) + 1000, reserve_weeks=6)

    for supply in supplies:
        crate = {"cases_per_crate": rng.choice([2, 5, 12, 50, 1000])}
        supply.update(call("PATCH", f"/supplies/{supply['id']}", crate))
    settle(supplies, station_weeks=0, lowered_to=0)
    order_and_check(supplies, 1_000_000, reserve_weeks=0)
finally:
    server.terminate()
    server.wait()
