// The moderators' desk: the cases that wait, and the rulings that are in force.
import calls
import icons
import widgets/dialog
import ../../share/pages
import ../../src/moderation { Standing }
import ../../src/quotes { Citation }
import ./case_card { CaseCard }
import ./layout { Shell }
import ./notices { RulingNotice }
import ./parts { Empty, Notice, PageButtons }
import ./quote_blocks { CitationBlock }

view ModerationScreen(edit skip: Size = 0) at "/moderation" in Shell {
  live docket = await Server.moderation.docket(skip: @skip)

  <title>"Moderation"</title>
  <main id="top" class="flow">
    <header>
      <hgroup>
        <h1>"Moderation"</h1>
        <p>"Does the step still say what its author meant?"</p>
      </hgroup>
      <a class="button" href="/people">"People"</a>
    </header>
    if @docket.needs_another {
      <Notice icon={icons.users} title="Another moderator is needed.">
        "You have a part in at least one waiting case, which you can't read or decide."
      </Notice>
    }
    if @docket.cases.is_empty() {
      <Empty icon={icons.scale} title="Nothing for you to decide">
        "When a member says that a step is out of context, it comes here."
      </Empty>
    }
    for case in @docket.cases key key_of(case.about) { <CaseCard case={case}/> }
    <PageButtons
      skip={edit @skip}
      per_page={pages.max_cases}
      earlier={@docket.earlier}
      later={@docket.later}
      earlier_label={@docket.earlier.with_noun("earlier case", "earlier cases")}
      later_label={@docket.later.with_noun("later case", "later cases")}
    />
    if not @docket.rulings.is_empty() {
      <section class="stack">
        <h2>"Rulings in force"</h2>
        for standing in @docket.rulings key key_of(standing.about) {
          <StandingCard standing={standing}/>
        }
      </section>
    }
  </main>
}

fn key_of(about: Citation) -> Text {
  "{about.question_id} {about.source.reply} {about.source.sentence}"
}

view StandingCard(standing: Standing) {
  live decision = calls.deciding_on(standing)

  <article class="card row standing">
    <div class="stack">
      <CitationBlock about={standing.about}/>
      <RulingNotice ruling={standing.ruling}/>
    </div>
    <button
      aria-label="Lift the ruling on “{standing.about.words}”"
      on.click={
        detail = "The step will be shown as the asker published it, and count as it did before."
        if await dialog.confirm("Lift this ruling?", detail, accept: "Lift it") {
          await Server.moderation.lift(@decision.seen)
        }
      }
    >
      "Lift"
    </button>
  </article>
}
