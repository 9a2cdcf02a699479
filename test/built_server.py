"""What the scripts share: running the built server, and calling it as the page does.

This has no #! line, so `stet test --scripts` doesn't run it by itself.
"""
import contextlib, http.client, json, os, subprocess, time

PORT = int(os.environ["PORT"])
LOG = "server.log"
LIBRARIAN, PASSWORD = "liv@example.com", "a-long-password"


class Client:
    def __init__(self):
        self.headers = {"content-type": "application/json", "origin": f"http://127.0.0.1:{PORT}"}

    def call(self, export, **arguments):
        connection = http.client.HTTPConnection("127.0.0.1", PORT, timeout=30)
        connection.request("POST", f"/_calls/{export}", json.dumps(arguments), self.headers)
        reply = connection.getresponse()
        body = reply.read()
        connection.close()
        assert reply.status == 200, (export, reply.status, body)
        for cookie in reply.headers.get_all("set-cookie", []):
            if cookie.startswith("s="):
                self.headers["cookie"] = cookie.split(";")[0]
        return json.loads(body)

    def read_to(self, chapter):
        self.call("bookmarks/move", **{"from": self.call("bookmarks/mine")["bookmark"], "to": chapter})

    # Returns the id of the new note, which is about a character.
    def write(self, name, chapter, text, other_name=None, replaces=None):
        wording = {"kind": "character", "name": name, "other_name": other_name, "chapter": chapter, "text": text}
        return self.call("notes/write", replaces=replaces, wording=wording)["id"]


# The first librarian, who is signed in whenever the server is running.
liv = Client()


# Returns the first true value that `look` gives.
def wait_for(look):
    deadline = time.monotonic() + 30
    while not (found := look()):
        assert time.monotonic() < deadline, "waited too long"
        time.sleep(0.02)
    return found


def try_to_sign_in():
    try:
        liv.call("account/sign_in", email=LIBRARIAN, password=PASSWORD)
        return True
    except ConnectionRefusedError:
        return False


# The server runs until the `with` block ends. A later one starts on the same data.
@contextlib.contextmanager
def running(settings):
    admin = {"ADMIN_EMAIL": LIBRARIAN, "ADMIN_PASSWORD": PASSWORD}
    with open(LOG, "a") as log:
        server = subprocess.Popen([os.environ["PROGRAM"]], env=os.environ | admin | settings, stdout=log, stderr=log)
    try:
        wait_for(try_to_sign_in)
        yield
    finally:
        server.terminate()
        server.wait()


def describe_book(title, chapters):
    liv.call("book/describe", change={"was": None, "now": {"title": title, "author": "Vik", "chapters": chapters}})
    liv.read_to(chapters)


# Returns the new reader, with her account's `id`. `mailed_code` has to find what an address was sent.
def join(name, address, bookmark, mailed_code):
    reader = Client()
    account = {"name": name, "email": address, "password": PASSWORD}
    reader.call("account/join", **account, code=None)
    reader.call("account/join", **account, code=mailed_code(address))
    reader.read_to(bookmark)
    reader.id = next(it["id"] for it in liv.call("people/list") if it["email"] == address)
    return reader
