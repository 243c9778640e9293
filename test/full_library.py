#!/usr/bin/env python3
"""Fills the built server with the largest teaching order and a large library, and times its lists."""
import http.cookiejar
import json
import os
import subprocess
import time
import urllib.request
import uuid

URL = os.environ["URL"]
ADMIN = {"email": "admin@example.com", "password": "a-long-password"}
SENTENCE = "Mama i singsing ŋä. "
BOOKS = 300

opener = urllib.request.build_opener(
    urllib.request.ProxyHandler({}), urllib.request.HTTPCookieProcessor(http.cookiejar.CookieJar())
)


def call(name, **arguments):
    headers = {"content-type": "application/json", "origin": URL, "idempotency-key": uuid.uuid4().hex}
    request = urllib.request.Request(f"{URL}/_calls/{name}", json.dumps(arguments).encode(), headers)
    with opener.open(request, timeout=60) as reply:
        return json.loads(reply.read() or "null")


def wait_for_server():
    for _ in range(300):
        try:
            return opener.open(f"{URL}/healthz", timeout=5).close()
        except OSError:
            time.sleep(0.1)
    raise SystemExit("The server didn't start.")


def publish(text):
    story_id = call("drafts/start", target=1, title="Mama")
    was = call("drafts/one", id=story_id)["writing"]
    call("drafts/send", id=story_id, change={"was": was, "now": {**was, "story": {**was["story"], "text": text}}})
    call("review/publish", seen=call("review/proposal", id=story_id))


def adopt():
    call("plan/adopt", seen=call("plan/current")["plan"])


def timed(name):
    began = time.monotonic()
    result = call(name)
    print(f"{name}: {time.monotonic() - began:.2f} s")
    return result


def check():
    call("account/sign_in", **ADMIN)
    call("lessons/add", kind="letter", text=" ".join("abcdefghijklmnopqrstuvwxyzŋäɨ"), lesson=1)
    call("lessons/add", kind="word", text=" ".join(f"word{i}" for i in range(570)), lesson=2)
    adopt()

    # The first story is as long as one can be, which is 5,000 characters.
    publish(SENTENCE * 250)
    for _ in range(BOOKS - 1):
        publish(SENTENCE * 25)

    # This is the 600th item, and it moves every book to a later lesson.
    call("lessons/add", kind="letter", text="ng", lesson=9)
    adopt()
    books = timed("library/books")
    assert [(book["lesson"], book["earliest"]) for book in books] == [(1, 9)] * BOOKS
    assert [word["text"] for word in timed("library/vocabulary")] == ["singsing", "i", "mama", "ŋä"]
    assert len(timed("drafts/mine")) == BOOKS


settings = {**os.environ, "ADMIN_EMAIL": ADMIN["email"], "ADMIN_PASSWORD": ADMIN["password"]}
with open("server.log", "w") as log, subprocess.Popen([os.environ["PROGRAM"]], env=settings, stderr=log) as server:
    try:
        wait_for_server()
        check()
    finally:
        server.terminate()
