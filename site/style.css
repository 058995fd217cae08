@import "stet/look";

/* The green of a 1960s saloon, on the warm paper of its workshop manual. */
@palette { color: #1f5c4d; gray: warm }

:root {
  --radius: 8px;
  --font-size: 15px;
  --font-heading: "Iowan Old Style", "Palatino Linotype", Palatino, Charter, Georgia, serif;
}

.brand { display: inline-flex; align-items: center; gap: 0.5rem; font: 700 1.2rem var(--font-heading); color: var(--primary-text); text-decoration: none }
.me { display: flex; align-items: center; gap: 0.5rem; color: inherit; text-decoration: none }
textarea.tall { min-height: 9rem }

/* Questions */
.plate { padding: 0.05rem 0.5rem; border: 1.5px solid var(--foreground); border-radius: 4px; background: var(--card); font-size: 0.78rem; font-weight: 700; letter-spacing: 0.06em; text-transform: uppercase; overflow-wrap: anywhere }
.car-tags { --gap: 0.6rem; font-size: 0.875rem }
.car-fields { display: grid; grid-template-columns: 3fr 3fr 2fr; gap: 1rem }
.listings { display: grid; gap: 0.75rem; margin-block-end: 0; padding: 0; list-style: none }
.listing { position: relative; display: flex; flex-wrap: wrap; align-items: center; gap: 0.75rem 2rem; padding: 1rem 1.25rem; border: 1px solid var(--border); border-radius: var(--radius); background: var(--card) }
.listing > .stack { --gap: 0.4rem; flex: 1 1 22rem; min-width: 0 }
.listing h2 { font-size: 1.2rem; overflow-wrap: anywhere }

@media (max-width: 40rem) {
  .car-fields { grid-template-columns: 1fr }
}

/* Signing in */
.sign-in { width: 100%; max-width: 24rem; margin-inline: auto }
.signed-out { visibility: hidden }
.sign-in-again { width: 26rem; border: 0; background: none; box-shadow: none }
.sign-in-again[open] { display: grid; gap: 1rem }
.sign-in-again > .row { order: -1 }
.sign-in-again::backdrop { background: var(--background) }
fieldset[name=code] { display: contents }
