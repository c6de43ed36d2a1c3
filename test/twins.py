#!/usr/bin/env python3
"""Opens data with names that differ only by an invisible character, and puts them right.

twins.tar.gz was saved by the build at cde4299, which let those in. Ann is at Bern, Bo at Oslo and Cy at Pisa, all
since 2020. Ann was accepted at one Leader, and Bo at the other, for the day shift of 4 June 2026.
"""
import pathlib
import shutil
import tarfile
import urllib.error

from built_server import ADMIN, call, start


def figures():
    rows = sorted(call("standings/of_year", year=2026)["rows"], key=lambda row: row["short_name"])
    return [(row["total"]["earned"], row["total"]["share"]) for row in rows]


def edit(module, name, /, **changes):
    if module == "roster":
        id = next(it["id"] for it in call("roster/list") if it["name"] == name)
        saved = call("roster/person", id=id)["details"]
    else:
        id, saved = next((it["id"], it["details"]) for it in call(f"{module}/list") if name in it["details"].values())
    call(f"{module}/update", id=id, change={"was": saved, "now": saved | changes})


def is_refused(*arguments, **changes):
    try:
        edit(*arguments, **changes)
    except urllib.error.HTTPError as error:
        return error.code == 400 and "already" in error.read().decode()
    return False


def put_right(mark):
    """Renames the second of each pair if `mark` is U+FFFC, and the first if it's empty."""
    assert figures() == [(10, 10), (10, 5), (0, 5)]
    oslo = "Oslo\u2800" if mark else "Oslo"

    # Anything else about them can be edited while they're alike, but not to another such name.
    edit("posts", f"Leader{mark}", is_retired=True)
    edit("roster", "Ann\ufffc", memberships=[])
    edit("roster", "\u2800", memberships=[])
    edit("institutes", "University of Oslo", name="Universitetet i Oslo")
    assert is_refused("posts", f"Leader{mark}", name="Leader\ufff9")
    assert is_refused("roster", f"Ann{mark}", name="Ann\ufff9")
    assert is_refused("institutes", oslo, short_name="Oslo\ufff9")

    edit("posts", f"Leader{mark}", name="Old leader")
    edit("roster", f"Ann{mark}", name="Ann (mistake)")
    edit("institutes", oslo, short_name="Oslo 2")
    assert figures() == [(10, 7), (10, 7), (0, 6)]


for mark in ["\ufffc", ""]:
    with tarfile.open(pathlib.Path(__file__).with_name("twins.tar.gz")) as saved:
        saved.extractall("data")
    server = start()
    try:
        call("account/sign_in", **ADMIN)
        put_right(mark)
    finally:
        server.kill()
        server.wait()
    shutil.rmtree("data")
