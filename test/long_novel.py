#!/usr/bin/env python3
"""Fills the built server with a long novel's guide, and checks what it shows halfway through.

Then one reader swamps it, and the librarian moves his notes and removes them. Last, one
character is given a thousand names.
"""
import hashlib, pathlib, re, time
from built_server import LOG, describe_book, join, liv, running, wait_for

CHAPTERS, NAMES, NOTES, BOOKMARK, RING = 500, 400, 4000, 250, 1000


def timed(export, **arguments):
    start = time.monotonic()
    result = liv.call(export, **arguments)
    print(f"{export}: {1000 * (time.monotonic() - start):.0f} ms")
    return result


# If the server's tags ever differ from these, the links that readers have kept will break.
def tag_of(key):
    return "".join(f"{byte:03}" for byte in hashlib.sha256(f"character/{key}".encode()).digest()[:12])


# Each name has ten notes of nearly the greatest length, and its second replaces its first.
def write_guide():
    per_name = NOTES // NAMES
    for person in range(NAMES):
        previous = None
        for n in range(per_name):
            text = f"Met Person {(person + n + 1) % NAMES} on the quay. " + "They spoke of salt. " * 22
            previous = liv.write(f"Person {person}", person + n + 1, text, replaces=previous if n == 1 else None)


def check():
    describe_book("Salt", CHAPTERS)
    write_guide()
    assert len(timed("entries/list")) == NAMES
    assert len(timed("entries/one", tag=tag_of("person-7"))["notes"]) == 9
    timed("early_names/in_draft", kind="character", name="Person 7", text="Met Person 9.", chapter=1)
    timed("edition/current")
    timed("desk/waiting")
    timed("desk/work")
    timed("circle/my_notes")

    liv.read_to(BOOKMARK)
    # Names 0 to 249 have begun. The last nine lack 45 notes, and all but the last have one replaced.
    standing = BOOKMARK * 10 - 45 - (BOOKMARK - 1)
    assert len(timed("entries/list")) == BOOKMARK
    assert timed("search/find", terms="salt")["note_count"] == standing
    assert timed("search/find", terms="s.a-l,t!" * 12 + "salt")["note_count"] == standing
    assert sum(timed("chapters/recap", number=None)["note_counts"]) == standing


def logged_code(address):
    return wait_for(lambda: re.search(rf'to "{address}.*\n.* mail: +(\S+)\n', pathlib.Path(LOG).read_text()))[1]


def check_swamped(name, moves_first):
    def pages():
        return [timed("entries/one", tag=tag_of("aksel")), timed("chapters/recap", number=1)]

    for letter in "ABCDE":
        liv.write(letter, 1, "A letter.")
    liv.write("Aksel", 3, "Drowned.")
    before = pages()

    writer = join(name, f"{name}@example.com", 1, logged_code)
    junk = [writer.write("Aksel", 1, " ".join("ABCDE" * 50)) for _ in range(NOTES)]

    first = liv.call("replacements/earlier_note", id=junk[0])
    ticked = [it["version"] for it in timed("left_behind/related", id=junk[0]) if it["version"]["chapter"] == 1]
    assert len(ticked) == NOTES - 1
    assert timed("writers/of_note", id=junk[0]) == {"name": name, "email": f"{name}@example.com"}
    if moves_first:
        timed("moving/move", seen=first, to=2, ticked=ticked)
        assert liv.call("chapters/recap", number=1)["notes"] == before[1]["notes"]

    liv.call("people/set_disabled", id=writer.id, is_disabled=True)
    extent = timed("removals/extent", id=writer.id)
    assert extent["note_count"] == NOTES
    timed("removals/remove_work", id=writer.id, seen=extent)
    assert pages() == before


# Each note has a name of its own, of the greatest length, and gives the next one's.
def check_ring():
    def name(n):
        return f"Alias {n % RING:04} ".ljust(60, "x")

    def within_a_second(export, **arguments):
        start = time.monotonic()
        result = timed(export, **arguments)
        assert time.monotonic() - start < 1, export
        return result

    before = len(liv.call("entries/list"))
    ids = []
    for n in range(RING):
        text = f"Was called {name(n + 2)}. " + "They spoke of salt. " * 21
        ids.append(liv.write(name(n), 1, text, other_name=name(n + 1)))

    listed = within_a_second("entries/list")
    assert len(listed) == before + 1
    assert [(it["note_count"], len(it["other_names"])) for it in listed if it["other_names"]] == [(RING, RING - 1)]
    assert len(within_a_second("entries/one", tag=tag_of(name(7).lower().replace(" ", "-")))["notes"]) == RING
    found = within_a_second("search/find", terms=name(500))
    assert (len(found["entries"]), found["note_count"]) == (1, RING)
    assert timed("separate_names/in_draft", kind="character", name=name(7), chapter=1) == []
    related = timed("left_behind/related", id=ids[7])
    assert sorted(ids.index(it["version"]["id"]) for it in related) == [5, 6, 8]
    timed("entries/names")


with running({"SMTP": "log"}):
    check()
    check_swamped("bo", moves_first=False)
    check_swamped("cy", moves_first=True)
    check_ring()
