#!/usr/bin/env python3
"""Piles up replies and complaints on the built server, and checks that everyone else can still use
the thread and the docket. None of it can ever be deleted. A member's allowance stops them early, so
the rest is written by moderators, who stand in for a crowd of accounts."""
from built_server import Refusal, ask, invited, publish, running, signed_in, source

MOST_SENTENCES = "!\n" * 3000


def count_accepted(write):
    for count in range(2000):
        try:
            write()
        except Refusal as refusal:
            assert "in any 24 hours" in str(refusal), refusal
            return count


def flood_as_member(member):
    question = ask(member)
    assert count_accepted(lambda: ask(member)) == 9
    assert count_accepted(lambda: member("threads/reply", id=question, text=MOST_SENTENCES)) == 50


def flood_thread(asker, vandal):
    question = ask(asker)
    vandal("threads/reply", id=question, text="Soak the rails.")
    publish(asker, question, [source(1)])
    for _ in range(1500):
        vandal("threads/reply", id=question, text=MOST_SENTENCES)

    answer = asker("threads/get", id=question)["answer"]
    assert [step["words"] for step in answer["steps"]] == ["Soak the rails."]
    asker("workbench/add", id=question, text="Open it.")


def flood_with_near_misses(asker, vandal):
    """Any run of these sentences matches the asker's step up to its last word."""
    question = ask(asker)
    for _ in range(500):
        vandal("threads/reply", id=question, text="a\n" * 3000)

    own = asker("threads/reply", id=question, text="a " * 2999 + "b")
    asker("workbench/borrow", id=question, source=source(own))


def flood_docket(asker, vandal, moderator):
    for _ in range(30):
        question = ask(asker)
        vandal("threads/reply", id=question, text=MOST_SENTENCES)
        sources = [source(1, sentence) for sentence in range(60)]
        publish(asker, question, sources)
        for disputed in sources:
            vandal("complaints/make", id=question, source=disputed, reason="No.")

    case = moderator("moderation/docket")["cases"][0]
    moderator("moderation/decide", seen=case, verdict="dismissed", note="It's fair.")
    assert moderator("moderation/waiting_count") == 30 * 60 - 1


def main():
    with running():
        admin = signed_in("admin")
        flood_as_member(invited(admin, "cy"))
        asker, vandal = invited(admin, "ann", "moderator"), invited(admin, "bo", "moderator")
        flood_docket(asker, vandal, admin)
        flood_thread(asker, vandal)
        flood_with_near_misses(asker, vandal)


if __name__ == "__main__":
    main()
