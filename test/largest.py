#!/usr/bin/env python3
"""Builds the largest answer that the forum allows, on the built server, with every text that a step
can show at its limit. Each call that sends back what it was shown has to be accepted, and the
answer has to be there after a restart."""
from built_server import invited, running, signed_in

MAX_STEPS, MAX_REPLY, MAX_REASON, MAX_NAME = 60, 6000, 600, 100

# No character takes more than the first in UTF-8, or than the second in JSON.
WIDEST = {"emoji": "🚗", "control": "\x01"}


def publish_largest(admin, kind, character):
    sentence, reason = character * MAX_REPLY, character * MAX_REASON
    asker, helper, judge = (
        invited(admin, f"{who}-{kind}", role, shown_as=character * MAX_NAME)
        for who, role in [("ann", "member"), ("bo", "moderator"), ("mo", "moderator")]
    )
    problem = {"title": "Big", "story": sentence, "make": "bmw", "model": "700", "area": "body"}
    question = asker("questions/ask", problem=problem)
    sources = [{"reply": number + 1, "sentence": 0} for number in range(MAX_STEPS)]
    for source in sources:
        helper("threads/reply", id=question, text=sentence)
        asker("workbench/borrow", id=question, source=source)

    def draft():
        return asker("workbench/get", id=question)["steps"]

    asker("answers/publish", id=question, seen=draft())
    for source in sources:
        helper("threads/retract", id=question, number=source["reply"], reason=reason)
        helper("complaints/make", id=question, source=source, reason=reason)
        case = judge("moderation/docket")["cases"][0]
        judge("moderation/decide", seen=case, verdict="noted", note=reason)

    asker("answers/publish", id=question, seen=draft())
    asker("workbench/discard", id=question, seen=draft())
    asker("workbench/remove", id=question, seen=draft()[0])
    judge("moderation/lift", seen=judge("moderation/docket")["rulings"][0])

    # This reply has as many sentences as one can.
    helper("threads/reply", id=question, text="!\n" * (MAX_REPLY // 2))
    return question


def main():
    with running():
        admin = signed_in("admin")
        questions = {char: publish_largest(admin, kind, char) for kind, char in WIDEST.items()}
    with running():
        for character, question in questions.items():
            thread = admin("threads/get", id=question)
            words = [step["words"] for step in thread["answer"]["steps"]]
            assert words == [character * MAX_REPLY] * MAX_STEPS
            assert len(thread["posts"][-1]["sentences"]) == MAX_REPLY // 2


if __name__ == "__main__":
    main()
