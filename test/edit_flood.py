#!/usr/bin/env python3
"""Makes the largest replies that three edits can, on the built server, and borrows from every version
of them. Each screen that shows those still has to load after a restart, with the right words."""
from built_server import ask, invited, publish, running, signed_in, source

THREADS, REPLIES, MOST_SENTENCES, STEPS_PER_VERSION = 25, 200, 3000, 15

# No sentence is in two versions.
WORDS = ["a", "b", "c", "d"]


def write(author, question, after_each=lambda: None):
    texts = [f"{word}\n" * MOST_SENTENCES for word in WORDS]
    number = author("threads/reply", id=question, text=texts[0])
    after_each()
    for version, text in enumerate(texts[1:]):
        author("edits/save", id=question, number=number, version=version, text=text)
        after_each()


def answered(asker, vandal):
    question = ask(asker)

    def publish_more():
        pieces = asker("threads/get", id=question)["posts"][0]["sentences"][-STEPS_PER_VERSION:]
        publish(asker, question, [source(1, piece["index"]) for piece in pieces])

    write(vandal, question, publish_more)
    vandal("complaints/make", id=question, source=source(1, MOST_SENTENCES - 1), reason="No.")
    return question


def main():
    with running():
        admin = signed_in("admin")
        asker, vandal = invited(admin, "ann", "moderator"), invited(admin, "bo", "moderator")
        question = [answered(asker, vandal) for _ in range(THREADS)][-1]
        for _ in range(REPLIES):
            write(vandal, question)

    with running():
        thread = asker("threads/get", id=question, showing=REPLIES + 1)
        assert [len(post["sentences"]) for post in thread["posts"]] == [MOST_SENTENCES]
        steps = [(step["words"], step["is_edited_out"]) for step in thread["answer"]["steps"]]
        assert steps == [(word, word != "d") for word in WORDS for _ in range(STEPS_PER_VERSION)]
        assert len(asker("listings/find", filter={})["listings"]) == THREADS
        assert asker("helpers/ranking")[0]["steps"] == THREADS * len(steps)
        assert len(vandal("news/list")["entries"]) == THREADS
        for entry in asker("news/list")["entries"]:
            alerts = [item["event"]["edited"][1] for item in entry["items"] if "edited" in item["event"]]
            quoted = [[quote["words"] for quote in alert] for alert in alerts]
            assert quoted == [[word] * STEPS_PER_VERSION for word in WORDS[:-1]]
        case = admin("moderation/docket")["cases"][0]
        assert {piece["words"] for piece in case["reply"]} == {"a"}
        admin("moderation/decide", seen=case, verdict="dismissed", note="It's fair.")

        # Any run of a first version's sentences matches this up to its last word.
        asker("workbench/remove", id=question, seen=thread["answer"]["steps"][0])
        asker("workbench/add", id=question, text="a " * 299 + "b")


if __name__ == "__main__":
    main()
