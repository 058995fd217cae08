"""What the scripts share: running the built server, calling it as a member, and making an answer."""
import contextlib, json, os, re, subprocess, time, urllib.error, urllib.request, uuid

URL = os.environ["URL"]
PASSWORD = "a-long-password"
LOG = "server.log"  # The mail is printed here too.
PROBLEM = {"title": "Roof", "story": "It's stuck.", "make": "bmw", "model": "700", "area": "body"}


class Refusal(Exception):
    """A call that the server didn't accept."""


class Client:
    def __init__(self):
        self.opener = urllib.request.build_opener(
            urllib.request.ProxyHandler({}), urllib.request.HTTPCookieProcessor()
        )

    def __call__(self, export, **arguments):
        key = str(uuid.uuid4())
        request = urllib.request.Request(
            f"{URL}/_calls/{export}",
            json.dumps(arguments, ensure_ascii=False).encode(),
            {"content-type": "application/json", "idempotency-key": key, "origin": URL},
        )
        try:
            return json.loads(self.opener.open(request, timeout=30).read() or "null")
        except urllib.error.HTTPError as refusal:
            raise Refusal(f"{export} got {refusal.code}: {refusal.read()[:300]}") from None


def wait_for(what, find):
    for _ in range(300):
        with contextlib.suppress(OSError):
            if found := find():
                return found
        time.sleep(0.1)
    raise SystemExit(f"{what} didn't come")


@contextlib.contextmanager
def running():
    """Starts the server, and kills it at the end."""
    settings = {"ADMIN_EMAIL": "admin@example.com", "ADMIN_PASSWORD": PASSWORD, "SMTP": "log"}
    with open(LOG, "w") as log:
        server = subprocess.Popen(
            [os.environ["PROGRAM"]], env={**os.environ, **settings}, stdout=log, stderr=log
        )
    try:
        wait_for("the server", lambda: Client().opener.open(f"{URL}/healthz", timeout=5))
        yield
    finally:
        server.kill()
        server.wait()


def signed_in(name):
    client = Client()
    client("account/sign_in", email=f"{name}@example.com", password=PASSWORD)
    return client


def invited(admin, name, role="member", shown_as=None):
    with open(LOG) as log:
        log.seek(0, os.SEEK_END)
        admin("people/invite", name=shown_as or name, email=f"{name}@example.com", role=role)
        link = wait_for("the mail", lambda: re.search(r"/reset#([\w.~-]+)", log.read()))
    Client()("reset/set_password", code=link[1], password=PASSWORD)
    return signed_in(name)


def ask(asker, **details):
    """Returns the new question's id."""
    return asker("questions/ask", problem={**PROBLEM, **details})


def source(reply, sentence=0):
    return {"reply": reply, "sentence": sentence}


def draft_of(asker, question):
    return asker("workbench/get", id=question)["steps"]


def publish(asker, question, adding=()):
    """Publishes the draft, once it has borrowed these sources."""
    for picked in adding:
        asker("workbench/borrow", id=question, source=picked)
    asker("answers/publish", id=question, seen=draft_of(asker, question))
