#!/usr/bin/env python3
"""Runs the built server against a mail relay, for what a scene's relay can't do.

That's to pause before a mail's last line, and to refuse a mail after it. This also starts the
server with no mail settings at all, mails the longest note, and has a reader report 4,000.
"""
import email, email.policy, socketserver, threading, time
from built_server import LIBRARIAN, describe_book, join, liv, running, wait_for

NOTES, TITLE = 4000, ("Saltveien, første bok 𝔄 " * 7)[:150]


class Relay(socketserver.StreamRequestHandler):
    taken, refusals, drafts = [], 0, 0
    is_refusing, is_ready = False, threading.Event()

    def handle(self):
        self.wfile.write(b"220 relay\r\n")
        for command in self.rfile:
            if command.startswith(b"QUIT"):
                return
            self.wfile.write(self.take_mail() if command.startswith(b"DATA") else b"250 ok\r\n")

    def take_mail(self):
        Relay.drafts += 1
        Relay.is_ready.wait(30)
        self.wfile.write(b"354 go on\r\n")
        lines = []
        for line in self.rfile:
            if line != b".\r\n":
                lines.append(line.removeprefix(b"."))
            elif Relay.is_refusing:
                Relay.refusals += 1
                return b"451 not now\r\n"
            else:
                Relay.taken.append(email.message_from_bytes(b"".join(lines), policy=email.policy.default))
                return b"250 taken\r\n"
        return b""


# Writes a note and reports it. Returns its id.
def report(reader, text, belongs_in=None, name="Aksel", other_name=None):
    note_id = reader.write(name, 3, text, other_name)
    seen = reader.call("replacements/earlier_note", id=note_id)
    assert reader.call("reports/send", seen=seen, belongs_in=belongs_in) is None
    return note_id


def withdraw(reader, note_id):
    reader.call("reports/close", note_id=note_id, reporter_id=reader.id)


def text_of(mail):
    return mail.get_content().replace("\r\n", "\n")


# Waits for this many mails, and then a little for any that shouldn't come.
def take_mails(count):
    wait_for(lambda: len(Relay.taken) >= count)
    time.sleep(0.5)
    mails, Relay.taken = Relay.taken, []
    assert len(mails) == count, [text_of(it) for it in mails]
    return mails


def notes_mailed(count):
    return sorted(text_of(it).split("\n\n")[1] for it in take_mails(count))


def relayed_code(address):
    [mail] = take_mails(1)
    assert mail["to"] == address
    return text_of(mail).split()[0]


def check_longest():
    reporter, name, other_name, text = "Å" * 100, "Æ" * 60, "Ø" * 60, ".\n" + "𝔄" * 498
    report(join(reporter, "ann@example.com", 3, relayed_code), text, 500, name=name, other_name=other_name)
    [mail] = take_mails(1)
    assert (mail["to"], mail["subject"]) == (LIBRARIAN, f"A note was reported in {TITLE}")
    assert text_of(mail) == (
        f"Character: {name}\nAlso known as: {other_name}\nChapter: 3\n\n{text}\n\n"
        f"Reported by: {reporter}\nSuggested chapter: 500\n\nThe librarian's desk:\nhttps://app.example/desk\n"
    )


def check_last_moment(bo):
    Relay.is_ready.clear()
    begun = Relay.drafts
    withdrawn = report(bo, "Withdrawn.")
    report(bo, "Kept.")
    wait_for(lambda: Relay.drafts == begun + 2)
    withdraw(bo, withdrawn)
    Relay.is_ready.set()
    assert notes_mailed(1) == ["Kept."]


def check_not_set_up(bo, settings):
    with running({}):
        waiting = liv.call("desk/waiting")
        report(bo, "Made with no mail.")
        assert liv.call("desk/waiting") == waiting + 1
    with running(settings):
        assert notes_mailed(1) == ["Made with no mail."]


# The mail that's refused after its last line leaves him all of his ten.
def check_flood(cy):
    Relay.is_refusing = True
    refused = report(cy, "Refused.")
    wait_for(lambda: Relay.refusals == 1)
    Relay.is_refusing = False
    time.sleep(1)
    withdraw(cy, refused)

    waiting, start = liv.call("desk/waiting"), time.monotonic()
    for n in range(NOTES):
        report(cy, f"{n}")
    print(f"writing, reading and reporting a note: {1000 * (time.monotonic() - start) / NOTES:.1f} ms")
    assert liv.call("desk/waiting") == waiting + NOTES
    assert notes_mailed(10) == [f"{n}" for n in range(10)]


with socketserver.ThreadingTCPServer(("127.0.0.1", 0), Relay) as relay:
    relay.daemon_threads = True
    threading.Thread(target=relay.serve_forever, daemon=True).start()
    Relay.is_ready.set()
    settings = {
        "SMTP": f"127.0.0.1:{relay.server_address[1]}",
        "MAIL_FROM": "app@example.com",
        "SITE_URL": "https://app.example",
    }
    with running(settings):
        describe_book(TITLE, 500)
        check_longest()
        bo = join("Bo", "bo@example.com", 3, relayed_code)
        check_last_moment(bo)
    check_not_set_up(bo, settings)
    with running(settings):
        check_flood(join("Cy", "cy@example.com", 3, relayed_code))
