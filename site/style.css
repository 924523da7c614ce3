@import "stet/look";

/* The build works out the page's colors from this one, which is a milk chocolate. */
@palette { color: #6b3a22; gray: warm }

:root {
  --font-heading: "Iowan Old Style", "Palatino Linotype", Palatino, Georgia, serif;
  --font-size: 15px;
  --paper: light-dark(#faf6f0, #171311);
  --cocoa: #35201a;
  --cream: #f8ecdc;
  --foil: #e2b66b;
}

body { background: var(--paper) }
h1 { font-size: 1.9rem; overflow-wrap: anywhere }
.shell > main { max-width: 74rem }
.brand { font-family: var(--font-heading); font-size: 1.15rem; color: var(--primary-text) }
.me { display: flex; align-items: center; gap: .5rem; color: inherit; text-decoration: none }
.stack > :not(dialog), .composer > *, .tender-card > *, .welcome > aside > * { margin-block: 0 }
.alert, .empty { max-width: none }
.short { max-width: 40rem }
.spread { display: flex; justify-content: space-between; align-items: start; gap: 1rem }
.tiles { display: grid; grid-template-columns: repeat(auto-fill, minmax(min(100%, 21rem), 1fr)); gap: 1rem }
.with-aside { display: grid; grid-template-columns: minmax(0, 1fr) 21rem; align-items: start; gap: 1.5rem }
.eyebrow {
  display: flex;
  align-items: center;
  gap: .4rem;
  font: 600 .75rem var(--font-sans);
  letter-spacing: .06em;
  text-transform: uppercase;
  color: var(--muted-foreground);
}

/* Text that someone typed, with their line breaks. */
.written { white-space: pre-wrap; overflow-wrap: anywhere }

/* The list of tenders. Each title's link covers its card. */
.tender-card { position: relative; display: flex; flex-wrap: wrap; justify-content: space-between; gap: .75rem 2rem }
.tender-card > .stack { flex: 1 1 20rem; align-content: center; gap: .5rem }
.tender-card:hover { border-color: var(--ring) }
.tender-card h2 { font: 600 1.4rem var(--font-heading); overflow-wrap: anywhere }
.tender-card h2 a { color: inherit; text-decoration: none }
.tender-card h2 a::after { content: ""; position: absolute; inset: 0 }
.tender-card .counts { gap: .25rem 1.25rem }
.deadline { display: grid; align-content: center; min-width: 15rem }

/* A tender's screens */
.tender-title { flex: 1 1 20rem }
[role=tabpanel] { gap: 1rem; padding-top: 1.25rem }
.filters input[type=search] { flex: 1 1 12rem; width: auto }
.answer { gap: .6rem; scroll-margin-top: 5rem }
.answer h2 { font: 600 1.35rem / 1.3 var(--font-heading) }
.answer > footer { justify-content: start; gap: .5rem .75rem; margin-top: .3rem }
.answer a.badge { text-decoration: none }
.answer.material { border-inline-start: 4px solid var(--warning-mark) }
.answer.corrected p { color: var(--muted-foreground); text-decoration: line-through }
.answer:target { outline: 2px solid var(--ring) }
.reminder { display: flex; flex-wrap: wrap; gap: .25rem 1rem }
.receipt { display: flex; align-items: center; gap: .4rem }
.byline, .answer .receipt { overflow-wrap: anywhere }
.closing-line { flex-basis: 100%; font-weight: 600 }
.question { gap: .4rem }
.file { white-space: normal; overflow-wrap: anywhere }
.file-history { display: grid; justify-items: start; gap: .25rem }
.file-history .badge { text-decoration: none }
.changes { display: grid; gap: .35rem; padding: 0; list-style: none; overflow-wrap: anywhere }
.changes li { display: flex; gap: .4rem }
.changes svg { flex: none; margin-top: .2rem; color: var(--muted-foreground) }
.drop-zone { display: grid; justify-items: center; gap: .75rem }

/* Publishing */
.composer { display: grid; grid-template-columns: minmax(0, 2fr) minmax(0, 3fr); align-items: start; gap: 1.5rem; max-width: none }
.composer .private { padding: 1.25rem; border: 1px dashed var(--input); border-radius: var(--radius) }
.choice {
  align-items: start;
  padding: .7rem .8rem;
  border: 1px solid var(--border);
  border-radius: var(--radius);
  background: var(--card);
}
.choice:has(:checked) { border-color: var(--ring); background: var(--selected) }
.choice > span { display: grid; gap: .25rem }
.weights { max-width: none; display: grid; grid-template-columns: repeat(auto-fit, minmax(12rem, 1fr)); gap: .5rem }
.weights > .field-error { grid-column: 1 / -1 }
.change-picker { max-width: none; gap: .5rem }
.planned { display: flex; justify-content: space-between; align-items: center; gap: .5rem; overflow-wrap: anywhere }
.offered { flex-wrap: nowrap; gap: .25rem }
.offered > .file { flex: 1 }
.offered > button { flex: none }

/* A confirmation has a line for each match. A long one scrolls by itself, so it opens at its top. */
dialog[role=alertdialog] p { max-height: 60dvh; overflow-y: auto; white-space: pre-line; overflow-wrap: anywhere }

/* Suppliers and people */
.supplier { display: flex; gap: .5rem; flex-direction: column; overflow-wrap: anywhere }
.supplier > footer { margin-top: auto }
.person { flex-wrap: nowrap; align-items: center; gap: .6rem }
.person small { white-space: normal }
.person > div { flex: 1; min-width: 0; overflow-wrap: anywhere }

/* Signing in */
.welcome { display: grid; grid-template-columns: 1fr 1fr; min-height: 100dvh }
.welcome > aside {
  display: grid;
  align-content: center;
  gap: 1.5rem;
  padding: clamp(1.5rem, 6vw, 6rem);
  color: var(--cream);
  background: var(--cocoa);
}
.welcome > aside svg { width: 3rem; height: 3rem; color: var(--foil) }
.welcome .motto { font: clamp(1.7rem, 4vw, 3.2rem) / 1.15 var(--font-heading) }
.welcome ul { display: grid; gap: .5rem; padding-inline-start: 1.2rem; font-size: 1.05rem }
.welcome li::marker { color: var(--foil) }
.welcome > main { place-self: center; width: min(100%, 27rem); padding: 1.5rem }

.sign-in { width: 100%; max-width: 24rem; margin-inline: auto }
.signed-out { visibility: hidden }
.sign-in-again { width: 26rem; border: 0; background: none; box-shadow: none }
.sign-in-again[open] { display: grid; gap: 1rem }
.sign-in-again > .row { order: -1 }
.sign-in-again::backdrop { background: var(--background) }

@media (width < 56rem) {
  h1 { font-size: 1.5rem }
  .with-aside, .composer { grid-template-columns: minmax(0, 1fr) }
  .welcome { grid-template: auto 1fr / 1fr }
  .welcome > aside { gap: .75rem }
}
