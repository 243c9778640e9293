#!/usr/bin/env python3
"""Opens data that the last build without plans saved.

It has the order and the eight books of src/sample.tests, and the admin's class is at lesson 5.
"""
import pathlib
import tarfile

from built_server import call, running


def check():
    own = call("classes/mine")
    assert (own["order_number"], own["lesson"], own["today_number"]) == (1, 5, 1), own
    books = call("library/books", order_number=1)
    assert [book["earliest"] for book in books] == [book["lesson"] for book in books] == [10, 1, 4, 2, 5, 6, 8, 6]
    assert [book["title"] for book in books if book["earliest"] <= 5] == ["Mama", "Pik i kam", "Mi na papa", "Kukim pis"]

    first = call("orders/open", number=1)
    assert first["order"] == call("library/open", id=books[0]["id"])["order"]
    assert call("plan/current")["plan"] == {"order": first["order"], "based_on": 1}
    assert not call("plan/has_changes")
    return first


pathlib.Path("data").mkdir(mode=0o700)
with tarfile.open(pathlib.Path(__file__).with_name("saved_before_plans.tar.gz")) as saved:
    saved.extractall("data")

with running():
    upgraded = check()

# The next start has nothing more to do.
with running():
    assert check() == upgraded
