#!/usr/bin/env python3
"""Gives a follower a whole page of the largest entries, on the built server. Their news and its
threads still have to load after a restart, and reading an entry has to show each alert once."""
from built_server import ask, draft_of, invited, publish, running, signed_in, source

ENTRIES, MAX_STEPS = 25, 60

# No character takes more room in JSON.
SENTENCE, REASON = "\x01" * 6000, "\x01" * 600


def publish_and_retract(asker, vandal, question, steps):
    numbers = [vandal("threads/reply", id=question, text=SENTENCE) for _ in range(steps)]
    publish(asker, question, map(source, numbers))
    for number in numbers:
        vandal("threads/retract", id=question, number=number, reason=REASON)
    for step in draft_of(asker, question):
        asker("workbench/remove", id=question, seen=step)


def read_through(reader, question):
    """Gives the serial numbers that each reading showed."""
    readings = []
    while entry := reader("news/in_thread", id=question):
        readings.append([item["serial"] for item in entry["items"]])
        assert len(entry["items"]) + entry["more"] == 81 - sum(map(len, readings[:-1]))
        reader("news/mark_read", id=question, shown=entry["receipt"])
    return readings


def main():
    with running():
        admin = signed_in("admin")
        asker, vandal = invited(admin, "ann", "moderator"), invited(admin, "bo", "moderator")
        reader = invited(admin, "di")
        for _ in range(ENTRIES):
            question = ask(asker)
            reader("following/set", id=question, is_followed=True)
            for steps in [MAX_STEPS, 20]:
                publish_and_retract(asker, vandal, question, steps)

    with running():
        entries = reader("news/list")["entries"]
        assert [entry["replies"]["count"] for entry in entries] == [80] * ENTRIES
        assert all(entry["has_alert"] and entry["more"] > 0 for entry in entries)
        assert reader("threads/get", id=question)["reply_count"] == 80

        # There are 80 retractions, and the answer's revision.
        first, second = read_through(reader, question)
        assert len(first) >= MAX_STEPS and len(set(first + second)) == 81
        assert reader("news/count") == ENTRIES - 1


if __name__ == "__main__":
    main()
