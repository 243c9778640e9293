#!/usr/bin/env python3
"""Opens data that the last build saved before it recorded who gave each role.

A second admin, ann, has invited bo as an admin. Its one book has line and paragraph separators.
"""
import pathlib
import tarfile

from built_server import call, running

pathlib.Path("data").mkdir(mode=0o700)
with tarfile.open(pathlib.Path(__file__).with_name("saved_before_givers.tar.gz")) as saved:
    saved.extractall("data")


def people():
    return {person["name"]: person for person in call("people/list")}


with running():
    call("people/set_disabled", id=people()["ann"]["id"], is_disabled=True)
    assert people()["bo"]["is_invited"] and people()["bo"]["role"] == "admin"

    [book] = call("library/books")
    assert (book["page_count"], book["lesson"], book["earliest"]) == (2, 6, 6), book
    assert call("library/open", id=book["id"])["story"]["text"] == "Mi go long mun\u2028go long kanu.\u2029\u2029Mun."
