#!/usr/bin/env python3
"""Runs the built server with a large collaboration, and checks its standings and outlook before and after a kill."""
import datetime
import time

from built_server import ADMIN, call, start


def add_institutes(count, people_each, year):
    for number in range(count):
        institute = call("institutes/add", details={"name": f"Institute {number}", "short_name": f"I{number}"})
        for i in range(people_each):
            first_day = f"{year}-{i % 12 + 1:02}-{number % 28 + 1:02}"
            call("roster/add", name=f"Person {number}.{i}", institute_id=institute, first_day=first_day)


def book_year(year):
    """Books every seat of the year's first 52 weeks, 14 days at a time. Returns the points that they're worth."""
    people = [it["id"] for it in call("roster/list") if it["name"].startswith("Person")]
    for fortnight in range(26):
        first = datetime.date(year, 1, 1) + datetime.timedelta(14 * fortnight)
        for post in call("posts/list"):
            for period in ["day", "evening", "night"]:
                slot = {"day": str(first), "period": period, "post_id": post["id"]}
                call("bookings/book", slot=slot, last_day=str(first + datetime.timedelta(13)), person_id=people.pop())
    return 26 * 14 * ((10 + 10 + 15) + (8 + 8 + 12))


def swap_months(month, other_month):
    """Swaps each seat of one month with the same seat of another that's as long."""
    def holders(which):
        return [seat["holder"] for day in call("schedule/of_month", month=which) for seat in day["seats"]]

    ones, others = holders(month), holders(other_month)
    began = time.monotonic()
    for one, other in zip(ones, others):
        call("bookings/swap", id=one["booking_id"], other_id=other["booking_id"])
    print(f"{len(ones)} swaps took {time.monotonic() - began:.3f} s")
    assert [it["name"] for it in holders(month) + holders(other_month)] == [it["name"] for it in others + ones]


def check_months(standings):
    for month in range(12):
        tallies = [row["months"][month] for row in standings["rows"]]
        points, days = sum(it["earned"] for it in tallies), sum(it["days"] for it in tallies)
        assert sum(it["share"] for it in tallies) == points
        assert all(abs(it["share"] * days - points * it["days"]) < days for it in tallies)


server = start()
try:
    call("account/sign_in", **ADMIN)
    call("sample/load")
    year = time.gmtime().tm_year - 1
    add_institutes(40, 12, year)

    began = time.monotonic()
    standings = call("standings/of_year", year=year)
    print(f"the standings of {len(standings['rows'])} institutes took {time.monotonic() - began:.3f} s")
    assert len(standings["rows"]) == 47 and standings["shift_count"] > 0
    check_months(standings)

    points = book_year(year + 3)
    swap_months(f"{year + 3}-03", f"{year + 3}-10")
    began = time.monotonic()
    outlook = call("outlook/of_year", year=year + 3)
    print(f"the outlook for a full year took {time.monotonic() - began:.3f} s")
    assert len(outlook) == 47 and sum(row["balance"] for row in outlook) == 0
    assert sum(row["total"]["booked"] for row in outlook) == points
    assert all(seat["holder"] for day in call("schedule/of_month", month=f"{year + 3}-03") for seat in day["seats"])

    server.kill()
    server.wait()
    server = start()
    assert call("standings/of_year", year=year) == standings
    assert call("outlook/of_year", year=year + 3) == outlook
finally:
    server.kill()
    server.wait()
