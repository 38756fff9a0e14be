@import "stet/look";

@palette { color: #8a3470; gray: warm }

:root {
  --font-size: 15px;
  --font-heading: "Iowan Old Style", Charter, "Bitstream Charter", Georgia, serif;
  --radius: 10px;

  /* Each of a pair has a tint, wherever their meanings are set side by side. */
  --first-voice: color-mix(in oklab, var(--primary) 14%, var(--card));
  --second-voice: color-mix(in oklab, #d9971a 22%, var(--card));
}

/* What several screens share. */
main { overflow-wrap: anywhere }
main :is(.stack, .card, .voices) > p, .phrase { margin-block: 0 }
.stats { grid-template-columns: repeat(3, minmax(0, 1fr)); margin-block-end: 0.75rem }
.stats > div { display: grid; align-content: space-between }
nav .badge { background: var(--primary); color: var(--primary-foreground) }
td .person { padding-block: 0.25rem }
.reading-width { width: 100%; max-width: 42rem; margin-inline: auto }
.cards { display: grid; grid-template-columns: repeat(auto-fill, minmax(min(100%, 21rem), 1fr)); gap: 1rem }
.phrase { font: 600 1.4rem/1.2 var(--font-heading) }
.example { color: var(--muted-foreground); font-style: italic }
.progress-line { display: flex; flex-wrap: wrap; align-items: center; gap: 0.5rem 1rem }
.progress-line progress { width: 14rem; max-width: 40% }
.person { display: inline-flex; align-items: center; gap: 0.5rem; color: inherit; text-decoration: none }
.address { display: inline; color: var(--muted-foreground); font: 400 0.85rem var(--font-sans); letter-spacing: normal }
td:has(.address) { white-space: normal }
.pair-avatars { display: inline-flex; flex: none; gap: 2px }
.plan { display: grid; grid-template-columns: auto 1fr; align-items: center; gap: 0.35rem 0.6rem }
.plan svg { color: var(--muted-foreground) }
.meaning-field { display: grid; grid-template-columns: 1fr auto; gap: 0.25rem }
.meaning-field input { width: 100% }
.slot-field { display: grid; grid-template-columns: minmax(0, 1fr) auto; align-items: start; gap: 0.25rem }
.slot-field > button { margin-block-start: 1.7rem }
.with-sidebar { display: grid; align-items: start; gap: 1.5rem }

/* An expression, with each of a pair's meanings in a speech bubble. */
.usages { display: grid; gap: 0.6rem }
.usage { display: grid; align-items: center; gap: 0.6rem 1rem; padding: 0.9rem 1.1rem }
.voices { display: grid; grid-template-columns: 1fr 1fr; gap: 0.6rem }
.voice { padding: 0.55rem 0.9rem; border-radius: 1rem }
.voice > small { display: block; font-weight: 600 }
.voice:first-child { border-end-start-radius: 0.2rem; background: var(--first-voice) }
.voice:last-child { border-end-end-radius: 0.2rem; background: var(--second-voice) }

/* A round's slots, as they're proposed and once they're sent. */
.timetable { margin-block: 0; padding: 0; list-style: none }
.timetable > li { display: grid; align-items: baseline; gap: 0.25rem 1rem; padding-block: 0.7rem; border-block-start: 1px solid var(--border) }
.timetable time { color: var(--muted-foreground); font-variant-numeric: tabular-nums }
.timetable p { margin: 0 }
.slot-line { display: grid; grid-template-columns: minmax(0, 1fr) auto; align-items: baseline; gap: 0.75rem }
.slot-state { display: grid; justify-items: end; gap: 0.5rem }
.slot-state > button { border: 1px solid var(--border); background: var(--card) }

@media (min-width: 60rem) {
  .timetable > li { grid-template-columns: 11.5rem minmax(0, 1fr) }
  .with-sidebar { grid-template-columns: minmax(0, 1fr) 21rem }
  .usage { grid-template-columns: 10rem 1fr }
}

/* Signing in. */
.sign-in { width: 100%; max-width: 24rem; margin-inline: auto }
.signed-out { visibility: hidden }
.sign-in-again { width: 26rem; border: 0; background: none; box-shadow: none }
.sign-in-again[open] { display: grid; gap: 1rem }
.sign-in-again > .row { order: -1 }
.sign-in-again::backdrop { background: var(--background) }
fieldset[name=code] { display: contents }
