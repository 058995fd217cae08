// While a sentence is struck, its words stay out of the answer, even as another copy in its reply.
import test_tabs { css }
import server/scenarios { TestClient }
import ./acts { complaining, deciding, editing, lifting, pick, publishing, removing }
import ./main { play }
import ./samples { Cast, thread_answered_from }
import ./threads

with scenarios

const heat_twice = "Use heat. On the panel, strip the paint. Use heat."

// Cy complains of the last sentence of `heat_twice`, and Mo strikes it.
fn strike_last(id: Str, cy: TestClient, mo: TestClient) {
  cy.send(complaining(id, 1, 2))
  mo.send(deciding(mo, :struck, "Not alone."))
}

test "while a sentence is struck, no copy of it in that reply can be picked" with test_tabs {
  play(() => {
    Cast { id, ann, bo, cy, mo, .. } = thread_answered_from(heat_twice, [2])
    strike_last(id, cy, mo)
    tab = ann.open_tab("/questions/{id}/workbench")
    refusal = "A moderator has struck those words in that reply."
    expect ann.send(pick(id, 1, 0)) fails e and e.message == refusal
    expect tab.texts(css(".pickable")) == ["On the panel, strip the paint."]
    expect tab.texts(css(".post .badge"))
      == ["Same words as a struck step", "Struck by a moderator"]

    bo.send(editing(bo, id, 1, "On the panel, strip the paint. Use heat."))
    thread = ann.send(Server.threads.get(id))
    expect thread.answer is some(answer)
      and answer.steps[0].is_struck()
      and answer.shares.is_empty()
    expect ann.send(pick(id, 1, thread.posts[0].sentences[1].index)) fails e
      and e.message == refusal
    tab.reload()
    expect tab.texts(css(".pickable")) == ["On the panel, strip the paint."]
    tab.click("On the panel, strip the paint.")

    mo.send(lifting(mo))
    tab.reload()
    tab.click(css(".pickable", text: "Use heat."))
    expect tab.texts(css(".step-words"))
      == ["Use heat.", "On the panel, strip the paint.", "Use heat."]
  })
}

test "a copy that's in the draft can't be newly published, but one that's published may stay" {
  play(() => {
    is_published = each(false, true)
    Cast { id, ann, cy, mo, .. } = thread_answered_from(heat_twice, [2])
    ann.send(pick(id, 1, 0))
    if is_published { ann.send(publishing(ann, id)) }
    strike_last(id, cy, mo)
    ann.send(removing(ann, id, 0))
    if is_published { return ann.send(publishing(ann, id)) }
    expect ann.send(publishing(ann, id)) fails e
      and e.message == "Step 1 can't be borrowed any more. Remove it, and then publish."
  })
}
