#!/usr/bin/env python3
"""Builds the largest answer that the forum allows, on the built server, with every text that a step
can show at its limit. Each call that sends back what it was shown has to be accepted, and the
answer has to be there after a restart."""
from built_server import ask, draft_of, invited, publish, running, signed_in, source

MAX_STEPS, MAX_REPLY, MAX_REASON, MAX_NAME = 60, 6000, 600, 100

# No character takes more than the first in UTF-8, or than the second in JSON.
WIDEST = {"emoji": "🚗", "control": "\x01"}


def publish_largest(admin, kind, character):
    sentence, reason = character * MAX_REPLY, character * MAX_REASON
    asker, helper, judge = (
        invited(admin, f"{who}-{kind}", role, shown_as=character * MAX_NAME)
        for who, role in [("ann", "member"), ("bo", "moderator"), ("mo", "moderator")]
    )
    question = ask(asker, title="Big", story=sentence)
    numbers = [helper("threads/reply", id=question, text=sentence) for _ in range(MAX_STEPS)]
    publish(asker, question, map(source, numbers))
    for number in numbers:
        helper("threads/retract", id=question, number=number, reason=reason)
        helper("complaints/make", id=question, source=source(number), reason=reason)
        case = judge("moderation/docket")["cases"][0]
        judge("moderation/decide", seen=case, verdict="noted", note=reason)

    publish(asker, question)
    asker("workbench/discard", id=question, seen=draft_of(asker, question))
    asker("workbench/remove", id=question, seen=draft_of(asker, question)[0])
    judge("moderation/lift", seen=judge("moderation/docket")["rulings"][0])

    # This reply has as many sentences as one can.
    helper("threads/reply", id=question, text="!\n" * (MAX_REPLY // 2))
    return question


def main():
    with running():
        admin = signed_in("admin")
        questions = {char: publish_largest(admin, kind, char) for kind, char in WIDEST.items()}
    with running():
        for character, question in questions.items():
            thread = admin("threads/get", id=question)
            words = [step["words"] for step in thread["answer"]["steps"]]
            assert words == [character * MAX_REPLY] * MAX_STEPS
            assert len(thread["posts"][-1]["sentences"]) == MAX_REPLY // 2


if __name__ == "__main__":
    main()
