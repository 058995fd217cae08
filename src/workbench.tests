import tasks
import extra/sortable/moves { Place }
import server/scenarios { TestClient }
import ./main { play }
import ./people { invited }
import ./samples { pick, sunroof_thread }
import ./threads

with scenarios

fn draft_of(asker: TestClient, id: Str) -> List<ShownStep> {
  asker.send(Server.workbench.get(id)).steps
}

fn draft_words(asker: TestClient, id: Str) -> List<Text> {
  draft_of(asker, id).map(step => "{step.author.name}: {step.words}")
}

fn to_the_top(step: ShownStep) -> Move<Text> {
  top = Place { list: 0, index: 0 }
  Move { id: step.id, from: top, to: top, before: "a step that has gone" }
}

test "the asker borrows, adds, rewords, moves and removes steps" {
  play(() => {
    (id, ann, ..) = sunroof_thread()
    for call in [pick(id, 1, 1), pick(id, 2, 0), pick(id, 1, 0)] { ann.send(call) }
    ann.send(Server.workbench.add(id, "Open it."))
    draft = draft_of(ann, id)
    _ = ann.send(Server.workbench.reword(id, draft[3].id, Edit.of("Open it.", "Open it wide.")))
    ann.send(Server.workbench.move(id, to_the_top(draft[1])))
    ann.send(Server.workbench.remove(id, Seen.of(draft[2])))
    expect draft_words(ann, id)
      == ["cy: Pull the fuse.", "bo: Wait two days.", "ann: Open it wide."]
  })
}

test "the asker can't rewrite a borrowed sentence, or type one out as their own" {
  play(() => {
    (id, ann, ..) = sunroof_thread()
    ann.send(pick(id, 1, 1))
    ann.send(Server.workbench.add(id, "Open it."))
    [borrowed, added] = draft_of(ann, id) else never
    rewriting = Server.workbench.reword(id, borrowed.id, Edit.of("Wait two days.", "Wait."))
    expect ann.send(rewriting) fails e and e.message.contains("keeps its exact wording")

    expect ann.send(Server.workbench.add(id, " pull the FUSE")) fails e
      and e.message.starts_with("cy wrote that.")
    copying = Server.workbench.reword(id, added.id, Edit.of("Open it.", "Soak the rails."))
    expect ann.send(copying) fails e and e.message.starts_with("bo wrote that.")
    expect draft_words(ann, id) == ["bo: Wait two days.", "ann: Open it."]
  })
}

test "only a sentence that's in this thread, and isn't retracted, can be borrowed" {
  play(() => {
    (id, ann, bo, _) = sunroof_thread()
    for call in [pick(id, 3, 0), pick(id, 1, 3), pick(id, 1, -1), pick(samples.asked(ann), 1, 0)] {
      expect ann.send(call) fails e and e.message.starts_with("There's no such")
    }

    bo.send(Server.threads.retract(id, 1, "It was wrong."))
    expect ann.send(pick(id, 1, 0)) fails e and e.message == "Its author has retracted that reply."
  })
}

test "picks from several tabs at once are all kept, and none twice" {
  play(() => {
    simulate(only: [], () => {
      (id, ann, ..) = sunroof_thread()
      _ = tasks.map_index(4, i => ann.send(pick(id, 1, i % 2)))
      expect draft_words(ann, id).sorted() == ["bo: Soak the rails.", "bo: Wait two days."]
    })
  })
}

test "a draft holds sixty steps and no more" {
  play(() => {
    (id, ann, ..) = sunroof_thread()
    for number in 1..=60 { ann.send(Server.workbench.add(id, "Step {number}.")) }
    expect ann.send(pick(id, 1, 0)) fails e and e.message == "An answer can have up to 60 steps."
  })
}

test "nobody else can see or change the draft" {
  play(() => {
    (id, ann, bo, _) = sunroof_thread()
    ann.send(Server.workbench.add(id, "Open it."))
    [step] = draft_of(ann, id) else never
    for other in [bo, invited("mo", :moderator).0] {
      expect other.send(Server.workbench.get(id)) fails e and e.kind is :forbidden
      expect other.send(Server.workbench.reword(id, step.id, Edit.of("Open it.", "No."))) fails e
        and e.kind is :forbidden
      for call in [
        pick(id, 1, 0),
        Server.workbench.add(id, "Buy my oil."),
        Server.workbench.move(id, to_the_top(step)),
        Server.workbench.remove(id, Seen.of(step)),
      ] {
        expect other.send(call) fails e and e.kind is :forbidden
      }
    }
  })
}
