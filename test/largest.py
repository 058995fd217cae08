#!/usr/bin/env python3
"""Publishes the largest answer that the forum allows, on the built server, and reads it back after
a restart."""
import json, os, subprocess, time, urllib.error, urllib.request, uuid

URL = os.environ["URL"]
EMAIL, PASSWORD = "admin@example.com", "a-long-password"
MAX_STEPS, MAX_REPLY = 60, 6000

client = urllib.request.build_opener(
    urllib.request.ProxyHandler({}), urllib.request.HTTPCookieProcessor()
)


def call(name, **arguments):
    request = urllib.request.Request(
        f"{URL}/_calls/{name}",
        json.dumps(arguments, ensure_ascii=False).encode(),
        {"content-type": "application/json", "idempotency-key": str(uuid.uuid4()), "origin": URL},
    )
    try:
        return json.loads(client.open(request, timeout=30).read() or "null")
    except urllib.error.HTTPError as refusal:
        raise SystemExit(f"{name} got {refusal.code}: {refusal.read()[:300]}")


def start():
    settings = {**os.environ, "ADMIN_EMAIL": EMAIL, "ADMIN_PASSWORD": PASSWORD}
    server = subprocess.Popen([os.environ["PROGRAM"]], env=settings, stderr=subprocess.DEVNULL)
    for _ in range(300):
        try:
            client.open(f"{URL}/healthz", timeout=5)
            return server
        except OSError:
            time.sleep(0.1)
    server.kill()
    raise SystemExit("the server didn't start")


def publish_largest(sentence):
    call("account/sign_in", email=EMAIL, password=PASSWORD)
    problem = {"title": "Big", "story": sentence, "make": "bmw", "model": "700", "area": "body"}
    question = call("questions/ask", problem=problem)
    for _ in range(MAX_STEPS):
        number = call("threads/reply", id=question, text=sentence)
        call("workbench/borrow", id=question, source={"reply": number, "sentence": 0})

    # This reply has as many sentences as one can.
    call("threads/reply", id=question, text="!\n" * (MAX_REPLY // 2))
    call("answers/publish", id=question, seen=call("workbench/get", id=question)["steps"])
    return question


def main():
    sentence = "🚗" * MAX_REPLY  # Each of these takes four bytes.
    server = start()
    try:
        question = publish_largest(sentence)
        server.kill()
        server.wait()
        server = start()
        thread = call("threads/get", id=question)
    finally:
        server.kill()
        server.wait()

    assert [step["words"] for step in thread["answer"]["steps"]] == [sentence] * MAX_STEPS
    assert len(thread["posts"][-1]["sentences"]) == MAX_REPLY // 2


if __name__ == "__main__":
    main()
