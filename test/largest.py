#!/usr/bin/env python3
"""Publishes the largest answer that the forum allows, on the built server, and reads it back after
a restart."""
from built_server import running, signed_in

MAX_STEPS, MAX_REPLY = 60, 6000


def publish_largest(call, sentence):
    problem = {"title": "Big", "story": sentence, "make": "bmw", "model": "700", "area": "body"}
    question = call("questions/ask", problem=problem)
    for _ in range(MAX_STEPS):
        number = call("threads/reply", id=question, text=sentence)
        call("workbench/borrow", id=question, source={"reply": number, "sentence": 0})

    # This reply has as many sentences as one can.
    call("threads/reply", id=question, text="!\n" * (MAX_REPLY // 2))
    call("answers/publish", id=question, seen=call("workbench/get", id=question)["steps"])
    return question


def main():
    sentence = "🚗" * MAX_REPLY  # Each of these takes four bytes.
    with running():
        call = signed_in("admin")
        question = publish_largest(call, sentence)
    with running():
        thread = call("threads/get", id=question)

    assert [step["words"] for step in thread["answer"]["steps"]] == [sentence] * MAX_STEPS
    assert len(thread["posts"][-1]["sentences"]) == MAX_REPLY // 2


if __name__ == "__main__":
    main()
