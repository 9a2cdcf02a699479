#!/usr/bin/env python3
"""Fills the built server with a long novel's guide, and checks what it shows halfway through.

Then one reader swamps it, and the librarian moves his notes and removes them. Last, one
character is given a thousand names.
"""
import hashlib, http.client, json, os, re, subprocess, time

CHAPTERS, NAMES, NOTES, BOOKMARK, RING = 500, 400, 4000, 250, 1000
PORT = int(os.environ["PORT"])
headers = {"content-type": "application/json", "origin": f"http://127.0.0.1:{PORT}"}


def call(export, **arguments):
    connection = http.client.HTTPConnection("127.0.0.1", PORT, timeout=30)
    connection.request("POST", f"/_calls/{export}", json.dumps(arguments), headers)
    reply = connection.getresponse()
    body = reply.read()
    connection.close()
    assert reply.status == 200, (export, reply.status, body)
    if cookie := reply.getheader("set-cookie"):
        headers["cookie"] = cookie.split(";")[0]
    return json.loads(body)


def timed(export, **arguments):
    start = time.monotonic()
    result = call(export, **arguments)
    print(f"{export}: {1000 * (time.monotonic() - start):.0f} ms")
    return result


# If the server's tags ever differ from these, the links that readers have kept will break.
def tag_of(key):
    return "".join(f"{byte:03}" for byte in hashlib.sha256(f"character/{key}".encode()).digest()[:12])


def sign_in():
    for _ in range(100):
        try:
            return call("account/sign_in", email="liv@example.com", password="a-long-password")
        except ConnectionRefusedError:
            time.sleep(0.1)
    raise SystemExit("the server didn't start")


# Each name has ten notes of nearly the greatest length, and its second replaces its first.
def write_guide():
    per_name = NOTES // NAMES
    for person in range(NAMES):
        previous = None
        for n in range(per_name):
            text = f"Met Person {(person + n + 1) % NAMES} on the quay. " + "They spoke of salt. " * 22
            wording = {"kind": "character", "name": f"Person {person}", "chapter": person + n + 1, "text": text}
            previous = call("notes/write", replaces=previous if n == 1 else None, wording=wording)["id"]


def check():
    sign_in()
    call("book/describe", change={"was": None, "now": {"title": "Salt", "author": "Vik", "chapters": CHAPTERS}})
    call("bookmarks/move", **{"from": 0, "to": CHAPTERS})
    write_guide()
    assert len(timed("entries/list")) == NAMES
    assert len(timed("entries/one", tag=tag_of("person-7"))["notes"]) == 9
    timed("early_names/in_draft", kind="character", name="Person 7", text="Met Person 9.", chapter=1)
    timed("edition/current")
    timed("desk/waiting")
    timed("desk/work")
    timed("circle/my_notes")

    call("bookmarks/move", **{"from": CHAPTERS, "to": BOOKMARK})
    # Names 0 to 249 have begun. The last nine lack 45 notes, and all but the last have one replaced.
    standing = BOOKMARK * 10 - 45 - (BOOKMARK - 1)
    assert len(timed("entries/list")) == BOOKMARK
    assert timed("search/find", terms="salt")["note_count"] == standing
    assert timed("search/find", terms="s.a-l,t!" * 12 + "salt")["note_count"] == standing
    assert sum(timed("chapters/recap", number=None)["note_counts"]) == standing


def join(name):
    account = {"name": name, "email": f"{name}@example.com", "password": "a-long-password"}
    del headers["cookie"]
    call("account/join", **account, code=None)
    for _ in range(100):
        with open("server.log") as log:
            if mailed := re.search(rf'to "{name}@.*\n.* mail: +(\S+)\n', log.read()):
                return call("account/join", **account, code=mailed[1])
        time.sleep(0.1)
    raise SystemExit("no code was mailed")


def check_swamped(name, moves_first):
    def write(about, chapter, text):
        wording = {"kind": "character", "name": about, "chapter": chapter, "text": text}
        return call("notes/write", replaces=None, wording=wording)["id"]

    def pages():
        return [timed("entries/one", tag=tag_of("aksel")), timed("chapters/recap", number=1)]

    for letter in "ABCDE":
        write(letter, 1, "A letter.")
    write("Aksel", 3, "Drowned.")
    before = pages()

    join(name)
    call("bookmarks/move", **{"from": 0, "to": 1})
    junk = [write("Aksel", 1, " ".join("ABCDE" * 50)) for _ in range(NOTES)]

    sign_in()
    first = call("replacements/earlier_note", id=junk[0])
    ticked = [it["version"] for it in timed("left_behind/related", id=junk[0]) if it["version"]["chapter"] == 1]
    assert len(ticked) == NOTES - 1
    assert timed("writers/of_note", id=junk[0]) == {"name": name, "email": f"{name}@example.com"}
    if moves_first:
        timed("moving/move", seen=first, to=2, ticked=ticked)
        assert call("chapters/recap", number=1)["notes"] == before[1]["notes"]

    writer = next(it["id"] for it in call("people/list") if it["name"] == name)
    call("people/set_disabled", id=writer, is_disabled=True)
    extent = timed("removals/extent", id=writer)
    assert extent["note_count"] == NOTES
    timed("removals/remove_work", id=writer, seen=extent)
    assert pages() == before


# Each note has a name of its own, of the greatest length, and gives the next one's.
def check_ring():
    def name(n):
        return f"Alias {n % RING:04} ".ljust(60, "x")

    def within_a_second(export, **arguments):
        start = time.monotonic()
        result = timed(export, **arguments)
        assert time.monotonic() - start < 1, export
        return result

    before = len(call("entries/list"))
    ids = []
    for n in range(RING):
        text = f"Was called {name(n + 2)}. " + "They spoke of salt. " * 21
        wording = {"kind": "character", "name": name(n), "other_name": name(n + 1), "chapter": 1, "text": text}
        ids.append(call("notes/write", replaces=None, wording=wording)["id"])

    listed = within_a_second("entries/list")
    assert len(listed) == before + 1
    assert [(it["note_count"], len(it["other_names"])) for it in listed if it["other_names"]] == [(RING, RING - 1)]
    assert len(within_a_second("entries/one", tag=tag_of(name(7).lower().replace(" ", "-")))["notes"]) == RING
    found = within_a_second("search/find", terms=name(500))
    assert (len(found["entries"]), found["note_count"]) == (1, RING)
    assert timed("separate_names/in_draft", kind="character", name=name(7), chapter=1) == []
    related = timed("left_behind/related", id=ids[7])
    assert sorted(ids.index(it["version"]["id"]) for it in related) == [5, 6, 8]
    timed("entries/names")


settings = {"ADMIN_EMAIL": "liv@example.com", "ADMIN_PASSWORD": "a-long-password", "SMTP": "log"}
with open("server.log", "w") as log:
    server = subprocess.Popen([os.environ["PROGRAM"]], env=os.environ | settings, stdout=log, stderr=log)
    try:
        check()
        check_swamped("bo", moves_first=False)
        check_swamped("cy", moves_first=True)
        check_ring()
    finally:
        server.terminate()
        server.wait()
