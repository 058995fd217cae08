@import "stet/look";

/* The green of a 1960s saloon, on the warm paper of its workshop manual. */
@palette { color: #1f5c4d; gray: warm }

:root {
  --radius: 8px;
  --font-size: 15px;
  --font-heading: "Iowan Old Style", "Palatino Linotype", Palatino, Charter, Georgia, serif;
}

.brand { display: inline-flex; align-items: center; gap: 0.5rem; font: 700 1.2rem var(--font-heading); color: var(--primary-text); text-decoration: none }
.person { display: flex; align-items: center; gap: 0.5rem; color: inherit; text-decoration: none }
.person > .wide-only { max-width: 8rem; overflow: hidden; text-overflow: ellipsis; white-space: nowrap }
.shell > header:has([href="/moderation"]) .person > .wide-only { max-width: 4.5rem }
.narrow > form.card { max-width: none }
textarea.tall { min-height: 9rem }

/* A tablet has the links in its top bar, which leaves no room for the names. */
@media (48rem < width < 78rem) {
  .shell > header :is(.brand > span, .wide-only, nav svg) { display: none }
}

@media (48rem < width < 56rem) {
  .shell > header nav a { padding-inline: 0.35rem; font-size: 0.82rem }
}

/* Nor has a phone room for the forum's name beside the count of news. */
@media (width < 28rem) {
  .shell > header .brand > span { display: none }
}

/* Questions */
.plate { padding: 0.05rem 0.5rem; border: 1.5px solid var(--foreground); border-radius: 4px; background: var(--card); font-size: 0.78rem; font-weight: 700; letter-spacing: 0.06em; text-transform: uppercase; overflow-wrap: anywhere }
.car-tags { --gap: 0.6rem; font-size: 0.875rem }
.car-fields { display: grid; grid-template-columns: 3fr 3fr 2fr; gap: 1rem }
.listings { display: grid; gap: 0.75rem; margin-block-end: 0; padding: 0; list-style: none }
.listing { position: relative; display: flex; flex-wrap: wrap; align-items: center; gap: 0.75rem 2rem; padding: 1rem 1.25rem; border: 1px solid var(--border); border-radius: var(--radius); background: var(--card) }
.listing > .stack { --gap: 0.4rem; flex: 1 1 22rem; min-width: 0 }
.listing h2 { font-size: 1.2rem; overflow-wrap: anywhere }
.listing h2 a { color: inherit; text-decoration: none }
.listing h2 a::after { content: ""; position: absolute; inset: 0 }
.outcome { display: grid; flex: 0 1 19rem; gap: 0.5rem }
.filters > input { flex: 0 1 18rem }
.filters > select { width: auto }
.listing:hover { border-color: var(--ring) }

@media (max-width: 40rem) {
  .car-fields { grid-template-columns: 1fr }
  .filters > [role=tablist] { flex-basis: 100% }
  .filters > input { flex: 1 1 8rem }
}

/* Threads */
.question { --gap: 0.6rem; max-width: 48rem }
.question h1 { font-size: clamp(1.6rem, 4vw, 2.2rem); overflow-wrap: anywhere }
.prose { line-height: 1.7; white-space: pre-wrap; overflow-wrap: anywhere }
.thread { --gap: 1rem }
.thread > * { max-width: max(48rem, 100% - 20rem); margin: 0 }
.post { display: grid; gap: 0.6rem; padding: 0.9rem 1.25rem 1.1rem; border: 1px solid var(--border); border-radius: var(--radius); background: var(--card); scroll-margin-block: 6rem }
.post > header { --gap: 0.6rem; margin: 0; font-size: 0.9rem }
.post > p, .step-body > p { margin: 0 }
.post > .edit-form { max-width: none; margin: 0; padding-block-start: 0.9rem; border-block-start: 1px solid var(--border) }
.post.retracted { border-style: dashed; background: none }
.post.retracted .prose { color: var(--muted-foreground) }
.notice { display: flex; max-width: none; gap: 0.5rem; padding: 0.5rem 0.75rem; border-radius: 6px; background: var(--secondary); font-size: 0.9rem; overflow-wrap: anywhere }
.notice > svg { flex: none; margin-block-start: 0.15em }
.notice.warning { background: var(--warning-soft); color: var(--warning) }
.notice.danger { background: var(--destructive-soft); color: var(--destructive) }
.pieces ul { display: flex; flex-wrap: wrap; gap: 0.35rem; margin: 0.35rem 0 0; padding: 0; list-style: none }
.pieces li { margin: 0; padding: 0.15rem 0.55rem; border: 1px dashed var(--input); border-radius: 6px; font-size: 0.875rem; overflow-wrap: anywhere }

/* A helper's color ties their replies, their steps and their share together. */
.color-0 { --tint: var(--secondary); --ink: var(--muted-foreground) }
.color-1 { --tint: var(--tint-1); --ink: var(--ink-1) }
.color-2 { --tint: var(--tint-2); --ink: var(--ink-2) }
.color-3 { --tint: var(--tint-3); --ink: var(--ink-3) }
.color-4 { --tint: var(--tint-4); --ink: var(--ink-4) }
.color-5 { --tint: var(--tint-5); --ink: var(--ink-5) }
.color-6 { --tint: var(--tint-6); --ink: var(--ink-6) }
.post .avatar, .share .avatar { background: var(--tint); color: var(--ink) }
.sentence { padding-block: 0.15em; border-radius: 3px; -webkit-box-decoration-break: clone; box-decoration-break: clone; scroll-margin-block: 40vh }
.sentence.used { background: var(--tint) }
.marker { display: inline-block; min-width: 1.5em; margin-inline-end: 0.3em; border-radius: 1em; background: var(--ink); color: var(--card); font-size: 0.75em; font-weight: 700; line-height: 1.5; text-align: center; text-decoration: none; vertical-align: 0.1em; user-select: none }

/* Steps */
.step { display: flex; flex: 1; gap: 0.85rem; min-width: 0; border-radius: 6px; scroll-margin-block: 30vh }
.step-number { display: grid; flex: none; place-items: center; width: 1.9rem; height: 1.9rem; border-radius: 50%; background: var(--tint); color: var(--ink); font-weight: 700 }
.step-body { display: grid; flex: 1; gap: 0.25rem; min-width: 0 }
.step-words { padding-block-start: 0.15rem; font-size: 1.05rem; overflow-wrap: anywhere }
.step.retracted .step-words { color: var(--muted-foreground) }
.step.struck .step-words, .sentence.struck { color: var(--muted-foreground); text-decoration: line-through }
.step-credit { --gap: 0.25rem; min-height: 1.75rem; font-size: 0.85rem }
.source { display: inline-flex; align-items: center; gap: 0.35rem; color: var(--ink); text-decoration: none }
a.source:hover { text-decoration: underline }

/* The answer */
.flow > .answer { display: grid; grid-template-columns: minmax(0, 1fr) 20rem; gap: 0; padding: 0; border: 1px solid var(--primary); border-radius: var(--radius); background: var(--card) }
.answer > header { --gap: 0.85rem; grid-column: 1 / -1; margin: 0; padding: 0.9rem 1.5rem; border-radius: var(--radius) var(--radius) 0 0; background: var(--selected) }
.answer hgroup { flex: 1 1 12rem }
.answer > header > svg { width: 1.75rem; height: 1.75rem; color: var(--primary-text) }
.answer h2 { font: 700 1.35rem var(--font-heading) }
.steps { display: grid; align-content: start; gap: 1rem; margin: 0; padding: 1.5rem; list-style: none }
.steps > li { margin: 0 }
.step:target { outline: 2px solid var(--ink); outline-offset: 6px }
.sentence:target { outline: 2px solid var(--ink) }
.no-answer { max-width: 48rem; padding: 0.9rem 1.25rem; border: 1px dashed var(--input); border-radius: var(--radius); color: var(--muted-foreground) }
.no-answer > p { flex: 1 1 14rem }

/* Credit */
.credit { align-content: start; margin: 0; padding: 1.5rem; border-inline-start: 1px solid var(--border) }
.credit ul { margin: 0; padding: 0; list-style: none }
.share { display: flex; align-items: center; gap: 0.7rem; margin: 0; padding-block: 0.4rem }
.share > div { display: grid; flex: 1; min-width: 0; line-height: 1.3; overflow-wrap: anywhere }
.percent { color: var(--ink); font: 700 1.35rem var(--font-heading) }
.share-bar { display: flex; gap: 2px; height: 0.6rem; overflow: hidden; border-radius: 0.3rem; print-color-adjust: exact }
.share-bar > span { background: color-mix(in oklab, var(--ink) 70%, var(--tint)) }
.share-line { display: grid; gap: 0.25rem; overflow-wrap: anywhere }
.uncounted { padding-block-start: 0.75rem; border-block-start: 1px solid var(--border); font-size: 0.875rem }
.uncounted li { margin: 0 }

@media (max-width: 56rem) {
  .flow > .answer { grid-template-columns: minmax(0, 1fr) }
  .answer > header, .steps, .credit { padding: 1rem }
  .credit { border-inline-start: 0; border-block-start: 1px solid var(--border) }
}

/* The workbench */
.workbench { display: grid; grid-template-columns: 1fr 1fr; align-items: start; gap: 2rem }
.workbench > section { min-width: 0; margin: 0; padding: 0; border: 0 }
.pickable { cursor: pointer; text-decoration: underline dotted var(--input); text-underline-offset: 0.3em }
.pickable:hover { background: var(--tint); text-decoration: underline solid var(--ink) }
.pickable.used { text-decoration: none }
.workbench > .draft { display: flex; flex-direction: column; position: sticky; top: 4.5rem; max-height: max(28rem, 100dvh - 11.5rem); padding: 1rem; border: 1px solid var(--border); border-radius: var(--radius); background: var(--muted) }
.draft > ul { min-height: 6rem; overflow-y: auto }
.draft .step { padding-block-start: 0.35rem }
.draft .step-words { font-size: 1rem }
.step-editor, .add-step > div { flex: 1 }
.publish > .notice { flex-basis: 100%; margin: 0 }

/* A short step shares one line with its credit and its buttons, so that a whole job is in view. */
@media (width > 56rem) {
  .draft.stack { --gap: 0.5rem }
  .draft > ul { gap: 0.2rem; margin: 0 }
  .draft > ul > li { margin: 0; padding-block: 0 }
  .draft .step { gap: 0.6rem; padding: 0 }
  .draft .step-number { width: 1.5rem; height: 1.5rem; margin-block-start: 0.15rem; font-size: 0.85rem }
  .draft .step-body { display: flex; flex-wrap: wrap; align-items: baseline; gap: 0 0.75rem }
  .draft .step-body > .notice { flex-basis: 100%; margin-block: 0.25rem }
  .draft .step-words { padding-block-start: 0.25rem; line-height: 1.3 }
  .draft .step-credit { min-height: 0; margin-inline-start: auto }
  .draft .step-credit button { min-height: 1.5rem; height: auto; padding-block: 0 }
}

@media (max-width: 56rem) {
  .workbench { grid-template-columns: 1fr }
  .workbench > .draft { position: static; max-height: none; padding: 0.75rem }
}

/* Complaints */
.complain { color: var(--muted-foreground); font-size: 0.8rem }
.complaint > p { margin: 0 }
blockquote { margin: 0; padding-inline-start: 0.9rem; border-inline-start: 3px solid var(--border); overflow-wrap: anywhere }
blockquote > p { margin: 0; color: var(--foreground) }
.case form { max-width: none }
.case h2 a { color: inherit }
.case h3 { color: var(--muted-foreground); font-size: 0.8rem; letter-spacing: 0.05em; text-transform: uppercase }
.contexts, .verdicts { display: grid; grid-template-columns: repeat(auto-fit, minmax(15rem, 1fr)); gap: 0.75rem }
.contexts > div { padding: 0.9rem 1.1rem; border-radius: var(--radius); background: var(--muted); overflow-wrap: anywhere }
.contexts :is(p, ol), .objection > p { margin-block: 0.4rem 0 }
.objection { padding-inline-start: 1rem; border-inline-start: 3px solid var(--warning-mark) }
.verdicts { margin: 0; padding: 0; border: 0 }
.verdicts > label { align-content: start; padding: 0.7rem 0.9rem; border: 1px solid var(--border); border-radius: var(--radius); cursor: pointer }
.verdicts > label:has(:checked) { border-color: var(--ring); background: var(--selected) }
.verdicts small { display: block }
.standing > .stack { flex: 1 1 18rem }

/* News */
.news-link { gap: 0.25rem }
.news-link[aria-current] { background: var(--secondary) }
.news-link > .badge { background: var(--primary); color: var(--primary-foreground) }
.news { --gap: 0.75rem; overflow-wrap: anywhere }
.news:has(+ .question) { max-width: 48rem; margin-block-end: 1.5rem }
.news.has-alert { border-color: var(--warning-mark); border-inline-start-width: 5px }
.news > header { flex-wrap: nowrap; align-items: start; margin: 0 }
.news > header > button { flex: none }
.news h2 { font-size: 1.2rem }
.news h2 a { color: inherit; text-decoration: none }
.news h2 a:hover { text-decoration: underline }
.news p { margin: 0 }
.news-item { display: grid; grid-template-columns: minmax(0, 1fr) auto; align-items: baseline; gap: 0.35rem 0.75rem }
.news-item > time { grid-area: 1 / 2; font-size: 0.8rem }
.news-item > :is(blockquote, .notice) { grid-column: 1 / -1; margin-inline-start: 1.5rem }
.news blockquote a { color: var(--foreground); text-decoration: none }
.news blockquote a:hover { text-decoration: underline }
.headline { display: flex; align-items: baseline; gap: 0.5rem }
.headline > svg { flex: none; translate: 0 0.15em }

/* Members */
.member { color: inherit; text-decoration: none }
.member:hover { text-decoration: underline }
.profile { gap: 1rem; overflow-wrap: anywhere }
.profile h1 { margin: 0 }
.profile .avatar { width: 3.25rem; height: 3.25rem; font-size: 1.3rem }
.tally-bar { display: inline-block; height: 0.6rem; margin-inline-end: 0.6rem; border-radius: 0.3rem; background: var(--chart-1) }
.contribution { --ink: var(--primary-text) }
.quote { overflow-wrap: anywhere }

/* Signing in */
.welcome { display: grid; grid-template-columns: minmax(0, 34rem) 24rem; align-content: center; justify-content: center; gap: 2rem 5rem; min-height: 100dvh; padding: 2rem 1.25rem }
.welcome h1 { font-size: clamp(1.9rem, 5vw, 2.8rem); line-height: 1.1 }
.welcome .sign-in { grid-area: 1 / 2 / 3; align-self: center }
.pitch > p { font-size: 1.1rem }
.example { margin: 0 }

@media (max-width: 60rem) {
  .welcome { grid-template-columns: minmax(0, 30rem) }
  .welcome .sign-in { grid-area: auto; max-width: none }
}

.sign-in { width: 100%; max-width: 24rem; margin-inline: auto }
.signed-out { visibility: hidden }
.sign-in-again { width: 26rem; border: 0; background: none; box-shadow: none }
.sign-in-again[open] { display: grid; gap: 1rem }
.sign-in-again > .row { order: -1 }
.sign-in-again::backdrop { background: var(--background) }
fieldset[name=code] { display: contents }

/* On paper, an answered thread is a sheet for the workshop: the job, the steps and their warnings. */
@media print {
  .news, .answer ~ .thread, .reply-form, .edit-form, .complain, .question :is(button, .button), .answer > header > .end { display: none }
  .flow > .answer { grid-template-columns: minmax(0, 1fr) }
  .steps > li, .credit { break-inside: avoid }
  .notice { border: 1px solid }
}
