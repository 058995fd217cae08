@import "stet/look";

/* The green of a 1960s saloon, on the warm paper of its workshop manual. */
@palette { color: #1f5c4d; gray: warm }

:root {
  --radius: 8px;
  --font-size: 15px;
  --font-heading: "Iowan Old Style", "Palatino Linotype", Palatino, Charter, Georgia, serif;
}

.brand { display: inline-flex; align-items: center; gap: 0.5rem; font: 700 1.2rem var(--font-heading); color: var(--primary-text); text-decoration: none }
.me { display: flex; align-items: center; gap: 0.5rem; color: inherit; text-decoration: none }
textarea.tall { min-height: 9rem }

/* Questions */
.plate { padding: 0.05rem 0.5rem; border: 1.5px solid var(--foreground); border-radius: 4px; background: var(--card); font-size: 0.78rem; font-weight: 700; letter-spacing: 0.06em; text-transform: uppercase; overflow-wrap: anywhere }
.car-tags { --gap: 0.6rem; font-size: 0.875rem }
.car-fields { display: grid; grid-template-columns: 3fr 3fr 2fr; gap: 1rem }
.listings { display: grid; gap: 0.75rem; margin-block-end: 0; padding: 0; list-style: none }
.listing { position: relative; display: flex; flex-wrap: wrap; align-items: center; gap: 0.75rem 2rem; padding: 1rem 1.25rem; border: 1px solid var(--border); border-radius: var(--radius); background: var(--card) }
.listing > .stack { --gap: 0.4rem; flex: 1 1 22rem; min-width: 0 }
.listing h2 { font-size: 1.2rem; overflow-wrap: anywhere }
.listing h2 a { color: inherit; text-decoration: none }
.listing h2 a::after { content: ""; position: absolute; inset: 0 }
.listing:hover { border-color: var(--ring) }

@media (max-width: 40rem) {
  .car-fields { grid-template-columns: 1fr }
}

/* Threads */
.question { --gap: 0.6rem; max-width: 48rem }
.question h1 { font-size: clamp(1.6rem, 4vw, 2.2rem); overflow-wrap: anywhere }
.prose { line-height: 1.7; white-space: pre-wrap; overflow-wrap: anywhere }
.thread { --gap: 1rem }
.thread > * { max-width: 48rem }
.post { display: grid; gap: 0.6rem; padding: 0.9rem 1.25rem 1.1rem; border: 1px solid var(--border); border-radius: var(--radius); background: var(--card); scroll-margin-block: 6rem }
.post > header { --gap: 0.6rem; font-size: 0.9rem }
.post.retracted { border-style: dashed; background: none }
.post.retracted .prose { color: var(--muted-foreground) }
.notice { display: flex; gap: 0.5rem; padding: 0.5rem 0.75rem; border-radius: 6px; background: var(--secondary); font-size: 0.9rem; overflow-wrap: anywhere }
.notice > svg { flex: none; margin-block-start: 0.15em }
.notice.warning { background: var(--warning-soft); color: var(--warning) }
.pieces ul { display: flex; flex-wrap: wrap; gap: 0.35rem; margin: 0.35rem 0 0; padding: 0; list-style: none }
.pieces li { margin: 0; padding: 0.15rem 0.55rem; border: 1px dashed var(--input); border-radius: 6px; font-size: 0.875rem; overflow-wrap: anywhere }

/* Signing in */
.sign-in { width: 100%; max-width: 24rem; margin-inline: auto }
.signed-out { visibility: hidden }
.sign-in-again { width: 26rem; border: 0; background: none; box-shadow: none }
.sign-in-again[open] { display: grid; gap: 1rem }
.sign-in-again > .row { order: -1 }
.sign-in-again::backdrop { background: var(--background) }
fieldset[name=code] { display: contents }
