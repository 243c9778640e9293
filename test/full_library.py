#!/usr/bin/env python3
"""Fills the built server with the largest teaching order and a large library, and times its lists."""
import time

from built_server import call, running

SENTENCE = "Mama i singsing ŋä. "
BOOKS = 300


def publish(text):
    story_id = call("drafts/start", target=1, title="Mama")
    was = call("drafts/one", id=story_id)["writing"]
    call("drafts/send", id=story_id, change={"was": was, "now": {**was, "story": {**was["story"], "text": text}}})
    call("review/publish", seen=call("review/proposal", id=story_id))


def timed(name, **arguments):
    began = time.monotonic()
    result = call(name, **arguments)
    print(f"{name}: {time.monotonic() - began:.2f} s")
    return result


def adopt():
    timed("plan/adopt", seen=call("plan/current")["plan"])


def lessons_of(placement):
    return [story.get("earliest") for story in placement["stories"]]


def check():
    call("lessons/add", kind="letter", text=" ".join("abcdefghijklmnopqrstuvwxyzŋäɨ"), lesson=1)
    call("lessons/add", kind="word", text=" ".join(f"word{i}" for i in range(570)), lesson=2)
    adopt()

    # The first story is as long as one can be, which is 5,000 characters.
    publish(SENTENCE * 250)
    for _ in range(BOOKS - 1):
        publish(SENTENCE * 25)

    # This is the 600th item, and it moves every book to a later lesson.
    call("lessons/add", kind="letter", text="ng", lesson=9)
    call("classes/reach", shown_order=1, lesson=9)
    effects = timed("plan/effects")
    assert [(book["today"], book["planned"]) for book in effects["books"]] == [(1, 9)] * BOOKS
    assert effects["classes_left"] == 1
    assert lessons_of(timed("lesson_stories/in_plan")) == [9] * BOOKS
    today = timed("lesson_stories/in_order", number=1)
    assert lessons_of(today) == [1] * BOOKS and today["stamp"] == timed("lesson_stories/stamp")
    adopt()
    books = timed("library/books")
    assert [(book["lesson"], book["earliest"]) for book in books] == [(1, 9)] * BOOKS
    assert [word["text"] for word in timed("library/vocabulary")] == ["singsing", "i", "mama", "ŋä"]
    assert len(timed("drafts/mine")) == len(timed("library/holdings")) == BOOKS

    # The class stayed on order 1, which has no ng.
    assert [book.get("earliest") for book in timed("library/books", order_number=1)] == [None] * BOOKS
    assert lessons_of(timed("lesson_stories/in_order", number=1)) == [None] * BOOKS
    call("classes/reach", shown_order=1, lesson=1)
    missed = call("orders/open", number=2)["order"]["items"][29:]
    timed("classes/move", shown_order=1, order_number=2, lesson=9, shown_missed=missed)


with running():
    check()
