#!/usr/bin/env python3
"""Runs the built server against a mail relay, for what a scene's relay can't do.

That's to pause before a mail's last line, and to refuse a mail after it. This also starts the
server with no mail settings at all, mails the longest note, and has a reader report 4,000.
"""
import email, email.policy, http.client, json, os, socketserver, subprocess, threading, time

NOTES, TITLE = 4000, ("Saltveien, første bok 𝔄 " * 7)[:150]
PORT = int(os.environ["PORT"])


class Relay(socketserver.StreamRequestHandler):
    taken, refusals, drafts = [], 0, 0
    is_refusing, is_ready = False, threading.Event()

    def handle(self):
        self.wfile.write(b"220 relay\r\n")
        for command in self.rfile:
            if command.startswith(b"QUIT"):
                return
            self.wfile.write(self.take_mail() if command.startswith(b"DATA") else b"250 ok\r\n")

    def take_mail(self):
        Relay.drafts += 1
        Relay.is_ready.wait(30)
        self.wfile.write(b"354 go on\r\n")
        lines = []
        for line in self.rfile:
            if line != b".\r\n":
                lines.append(line.removeprefix(b"."))
            elif Relay.is_refusing:
                Relay.refusals += 1
                return b"451 not now\r\n"
            else:
                Relay.taken.append(email.message_from_bytes(b"".join(lines), policy=email.policy.default))
                return b"250 taken\r\n"
        return b""


class Client:
    def __init__(self):
        self.headers = {"content-type": "application/json", "origin": f"http://127.0.0.1:{PORT}"}

    def call(self, export, **arguments):
        connection = http.client.HTTPConnection("127.0.0.1", PORT, timeout=30)
        connection.request("POST", f"/_calls/{export}", json.dumps(arguments), self.headers)
        reply = connection.getresponse()
        body = reply.read()
        connection.close()
        assert reply.status == 200, (export, reply.status, body)
        for cookie in reply.headers.get_all("set-cookie", []):
            if cookie.startswith("s="):
                self.headers["cookie"] = cookie.split(";")[0]
        return json.loads(body)

    def report(self, text, belongs_in=None, **names):
        wording = {"kind": "character", "name": "Aksel", "chapter": 3, "text": text} | names
        note_id = self.call("notes/write", replaces=None, wording=wording)["id"]
        seen = self.call("replacements/earlier_note", id=note_id)
        assert self.call("reports/send", seen=seen, belongs_in=belongs_in) is None
        return note_id

    def withdraw(self, note_id):
        self.call("reports/close", note_id=note_id, reporter_id=self.id)


def wait_for(condition):
    deadline = time.monotonic() + 30
    while not condition():
        assert time.monotonic() < deadline, "waited too long"
        time.sleep(0.02)


def text_of(mail):
    return mail.get_content().replace("\r\n", "\n")


# Waits for this many mails, and then a little for any that shouldn't come.
def take_mails(count):
    wait_for(lambda: len(Relay.taken) >= count)
    time.sleep(0.5)
    mails, Relay.taken = Relay.taken, []
    assert len(mails) == count, [text_of(it) for it in mails]
    return mails


def notes_mailed(count):
    return sorted(text_of(it).split("\n\n")[1] for it in take_mails(count))


def is_listening():
    try:
        liv.call("account/sign_in", email="liv@example.com", password="a-long-password")
        return True
    except ConnectionRefusedError:
        return False


def stop():
    if server:
        server.terminate()
        server.wait()


def restart(settings):
    global server
    stop()
    admin = {"ADMIN_EMAIL": "liv@example.com", "ADMIN_PASSWORD": "a-long-password"}
    with open("server.log", "a") as log:
        server = subprocess.Popen([os.environ["PROGRAM"]], env=os.environ | admin | settings, stdout=log, stderr=log)
    wait_for(is_listening)


def join(address, name):
    reader = Client()
    account = {"name": name, "email": address, "password": "a-long-password"}
    reader.call("account/join", **account, code=None)
    reader.call("account/join", **account, code=text_of(take_mails(1)[0]).split()[0])
    reader.call("bookmarks/move", **{"from": 0, "to": 3})
    reader.id = next(it["id"] for it in liv.call("people/list") if it["email"] == address)
    return reader


def check_longest():
    reporter, name, other_name, text = "Å" * 100, "Æ" * 60, "Ø" * 60, ".\n" + "𝔄" * 498
    join("ann@example.com", reporter).report(text, 500, name=name, other_name=other_name)
    [mail] = take_mails(1)
    assert (mail["to"], mail["subject"]) == ("liv@example.com", f"A note was reported in {TITLE}")
    assert text_of(mail) == (
        f"Character: {name}\nAlso known as: {other_name}\nChapter: 3\n\n{text}\n\n"
        f"Reported by: {reporter}\nSuggested chapter: 500\n\nThe librarian's desk:\nhttps://app.example/desk\n"
    )


def check_last_moment(bo):
    Relay.is_ready.clear()
    begun = Relay.drafts
    withdrawn = bo.report("Withdrawn.")
    bo.report("Kept.")
    wait_for(lambda: Relay.drafts == begun + 2)
    bo.withdraw(withdrawn)
    Relay.is_ready.set()
    assert notes_mailed(1) == ["Kept."]


def check_not_set_up(bo, settings):
    restart({})
    waiting = liv.call("desk/waiting")
    bo.report("Made with no mail.")
    assert liv.call("desk/waiting") == waiting + 1
    restart(settings)
    assert notes_mailed(1) == ["Made with no mail."]


# The mail that's refused after its last line leaves him all of his ten.
def check_flood(cy):
    Relay.is_refusing = True
    refused = cy.report("Refused.")
    wait_for(lambda: Relay.refusals == 1)
    Relay.is_refusing = False
    time.sleep(1)
    cy.withdraw(refused)

    waiting, start = liv.call("desk/waiting"), time.monotonic()
    for n in range(NOTES):
        cy.report(f"{n}")
    print(f"writing, reading and reporting a note: {1000 * (time.monotonic() - start) / NOTES:.1f} ms")
    assert liv.call("desk/waiting") == waiting + NOTES
    assert notes_mailed(10) == [f"{n}" for n in range(10)]


liv, server = Client(), None
with socketserver.ThreadingTCPServer(("127.0.0.1", 0), Relay) as relay:
    relay.daemon_threads = True
    threading.Thread(target=relay.serve_forever, daemon=True).start()
    Relay.is_ready.set()
    settings = {
        "SMTP": f"127.0.0.1:{relay.server_address[1]}",
        "MAIL_FROM": "app@example.com",
        "SITE_URL": "https://app.example",
    }
    try:
        restart(settings)
        liv.call("book/describe", change={"was": None, "now": {"title": TITLE, "author": "Vik", "chapters": 500}})
        liv.call("bookmarks/move", **{"from": 0, "to": 500})
        check_longest()
        bo = join("bo@example.com", "Bo")
        check_last_moment(bo)
        check_not_set_up(bo, settings)
        check_flood(join("cy@example.com", "Cy"))
    finally:
        stop()
