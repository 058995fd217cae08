// The forms that ask a question and edit one.
import editing { Draft }
import router
import ../../share/cars { Area, Make }
import ../../src/forum { Problem }
import ../../src/questions
import ./layout { Field, Shell }
import ./refusals { in_local_time }

view AskScreen() at "/ask" in Shell {
  var draft = Draft<Problem>.blank()

  <title>"Ask a question"</title>
  <main class="flow narrow">
    <hgroup>
      <h1>"Ask a question"</h1>
      <p>"Nobody needs to have the whole answer. You'll piece it together from the replies."</p>
    </hgroup>
    <form
      class="card"
      edits={edit @draft}
      key={1}
      on.submit={
        id = await Server.questions.ask(form) catch e { fail in_local_time(e) }
        form.reset()
        router.push("/questions/{id}")
      }
    >
      <ProblemFields problem={edit @draft}/>
      <footer><button class="primary">"Post question"</button></footer>
    </form>
  </main>
}

view EditScreen(id: Text) at "/questions/{id}/edit" in Shell {
  live problem = await Server.questions.to_edit(id)
  var draft = Draft.of(@problem)

  <title>"Edit your question"</title>
  <main class="flow narrow">
    <h1>"Edit your question"</h1>
    <form
      class="card"
      edits={edit @draft}
      key={id}
      on.submit={
        await Server.questions.update(id, form)
        router.push("/questions/{id}")
      }
    >
      <ProblemFields problem={edit @draft}/>
      <footer>
        <button type="button" on.click={router.push("/questions/{id}")}>"Cancel"</button>
        <button class="primary">"Save"</button>
      </footer>
    </form>
  </main>
}

view ProblemFields(edit problem: Draft<Problem>) {
  <div class="car-fields">
    <div>
      <label>
        "Make"
        <select value={edit @problem.make} required>
          <option value="">"Choose…"</option>
          for make in Make.all { <option value={make.name}>{make.label}</option> }
        </select>
      </label>
    </div>
    <Field label="Model" value={edit @problem.model} placeholder="280 SE" required/>
    <Field label="Year" value={edit @problem.year} placeholder="If known" inputmode="numeric"/>
  </div>
  <div>
    <label>
      "Part of the car"
      <select value={edit @problem.area} required>
        <option value="">"Choose…"</option>
        for area in Area.all { <option value={area.name}>{area.label}</option> }
      </select>
    </label>
  </div>
  <Field
    label="The job"
    value={edit @problem.title}
    placeholder="How do I free a seized sunroof?"
    required
  />
  <div>
    <label>
      "What you've found and tried"
      <textarea class="tall" value={edit @problem.story} required></textarea>
    </label>
  </div>
}
