#!/usr/bin/env python3
"""Fills the built server with a long novel's guide, and checks what it shows halfway through."""
import hashlib, http.client, json, os, subprocess, time

CHAPTERS, NAMES, NOTES, BOOKMARK = 500, 400, 4000, 250
PORT = int(os.environ["PORT"])
headers = {"content-type": "application/json", "origin": f"http://127.0.0.1:{PORT}"}


def call(export, **arguments):
    connection = http.client.HTTPConnection("127.0.0.1", PORT, timeout=30)
    connection.request("POST", f"/_calls/{export}", json.dumps(arguments), headers)
    reply = connection.getresponse()
    body = reply.read()
    connection.close()
    assert reply.status == 200, (export, reply.status, body)
    if cookie := reply.getheader("set-cookie"):
        headers["cookie"] = cookie.split(";")[0]
    return json.loads(body)


def timed(export, **arguments):
    start = time.monotonic()
    result = call(export, **arguments)
    print(f"{export}: {1000 * (time.monotonic() - start):.0f} ms")
    return result


# If the server's tags ever differ from these, the links that readers have kept will break.
def tag_of(key):
    return "".join(f"{byte:03}" for byte in hashlib.sha256(f"character/{key}".encode()).digest()[:12])


def sign_in():
    for _ in range(100):
        try:
            return call("account/sign_in", email="liv@example.com", password="a-long-password")
        except ConnectionRefusedError:
            time.sleep(0.1)
    raise SystemExit("the server didn't start")


# Each name has ten notes of nearly the greatest length, and its second replaces its first.
def write_guide():
    per_name = NOTES // NAMES
    for person in range(NAMES):
        previous = None
        for n in range(per_name):
            text = f"Met Person {(person + n + 1) % NAMES} on the quay. " + "They spoke of salt. " * 22
            wording = {"kind": "character", "name": f"Person {person}", "chapter": person + n + 1, "text": text}
            previous = call("notes/write", replaces=previous if n == 1 else None, wording=wording)["id"]


def check():
    sign_in()
    call("book/describe", change={"was": None, "now": {"title": "Salt", "author": "Vik", "chapters": CHAPTERS}})
    call("bookmarks/move", **{"from": 0, "to": CHAPTERS})
    write_guide()
    assert len(timed("entries/list")) == NAMES
    assert len(timed("entries/one", tag=tag_of("person-7"))["notes"]) == 9
    timed("early_names/in_draft", kind="character", name="Person 7", text="Met Person 9.", chapter=1)
    timed("edition/current")
    timed("desk/waiting")
    timed("desk/work")
    timed("circle/my_notes")

    call("bookmarks/move", **{"from": CHAPTERS, "to": BOOKMARK})
    # Names 0 to 249 have begun. The last nine lack 45 notes, and all but the last have one replaced.
    standing = BOOKMARK * 10 - 45 - (BOOKMARK - 1)
    assert len(timed("entries/list")) == BOOKMARK
    assert timed("search/find", terms="salt")["note_count"] == standing
    assert sum(timed("chapters/recap", number=None)["note_counts"]) == standing


settings = {"ADMIN_EMAIL": "liv@example.com", "ADMIN_PASSWORD": "a-long-password"}
with open("server.log", "w") as log:
    server = subprocess.Popen([os.environ["PROGRAM"]], env=os.environ | settings, stdout=log, stderr=log)
    try:
        check()
    finally:
        server.terminate()
        server.wait()
