@import "stet/look";

/* The green of a footpath sign, with the brass of a plaque for clues. */
@palette { color: #2f6b45; gray: warm }

:root {
  --font-heading: "Iowan Old Style", "Palatino Linotype", Palatino, Georgia, serif;
  --map-paper: light-dark(#f3f6ea, #1a2119);
  --map-line: light-dark(#cfe0e4, #2f4048);
  --brass: light-dark(#f1dfae, #54431a);
  --brass-text: light-dark(#553f08, #f7e7b9);
}

.welcome { display: grid; grid-template-columns: repeat(auto-fit, minmax(min(20rem, 100%), 1fr)); gap: 2rem 3rem; align-content: center; align-items: center; max-width: 60rem; min-height: 100dvh; margin-inline: auto; padding: 1.5rem }
.welcome h1 { font-size: clamp(2rem, 6vw, 3.25rem); line-height: 1.1 }
.wordmark { color: var(--primary-text); font-weight: 700 }
.sign-in { width: 100%; max-width: 24rem; margin-inline: auto }
.signed-out { visibility: hidden }
.sign-in-again { width: 26rem; border: 0; background: none; box-shadow: none }
.sign-in-again[open] { display: grid; gap: 1rem }
.sign-in-again > .row { order: -1 }
.sign-in-again::backdrop { background: var(--background) }
fieldset[name=code] { display: contents }

.field > small { display: block; margin-top: .25rem }
.form-dialog { width: 38rem }
.form-dialog > h2 { margin-bottom: 1rem }

:is(.trail-card, .stop, .leg, .suggestions, .publish-bar, .way-on, .finish) :is(h2, h3, p) { margin-block: 0 }

.trail-cards { display: grid; grid-template-columns: repeat(auto-fill, minmax(min(19rem, 100%), 1fr)); gap: 1rem; padding: 0; list-style: none }
.trail-card { position: relative; display: flex; flex-direction: column; gap: .5rem; overflow-wrap: anywhere }
.trail-card h3 { font-family: var(--font-heading); font-size: 1.25rem }
.trail-card h3 a { color: inherit; text-decoration: none }
.trail-card h3 a::after { content: ""; position: absolute; inset: 0 }
.trail-card:hover { border-color: var(--primary) }
.trail-cards .trail-card > :last-child { margin-top: auto }
.waymarks { display: flex; align-items: center; justify-content: space-between; height: 4rem; margin-bottom: .25rem; padding-inline: 1.25rem; border-radius: var(--radius); background: repeating-linear-gradient(90deg, var(--primary-text) 0 3px, transparent 0 8px) center / calc(100% - 3rem) 2px no-repeat, linear-gradient(var(--map-line) 1px, transparent 0) center / 1.25rem 1.25rem, linear-gradient(90deg, var(--map-line) 1px, transparent 0) center / 1.25rem 1.25rem, var(--map-paper) }
.waymarks span { flex: 0 1 1.1rem; aspect-ratio: 1; border: 2px solid var(--primary-text); border-radius: 50%; background: var(--card) }
.waymarks .reached { background: var(--primary-text) }
section:has(> .trail-cards) { border-top: 0; padding-top: 0 }
section:has(> .trail-cards) input[type=search] { flex: 0 1 16rem; max-width: 16rem; margin-inline-start: auto }

.with-aside { display: grid; grid-template-columns: minmax(0, 1fr); gap: 1.5rem; align-items: start }
@media (min-width: 56rem) {
  .with-aside { grid-template-columns: minmax(0, 1fr) 21rem }
}

/* Stops */

.stop { overflow-wrap: anywhere }
.stop-heading { display: flex; align-items: center; gap: .25rem }
.stop-heading > div { flex: 1; min-width: 0; margin-inline-start: .6rem }
.stop-heading h2 { font-family: var(--font-heading); font-size: 1.25rem }
.waymark { flex: none; display: grid; place-items: center; width: 2.25rem; height: 2.25rem; border-radius: 50%; background: var(--primary); color: var(--primary-foreground); font-weight: 700 }
.stop-heading.closed .waymark { background: var(--muted); color: var(--muted-foreground); text-decoration: line-through }
.grid-number { color: var(--muted-foreground); font-variant-numeric: tabular-nums }
.directions { white-space: pre-line }

.add-between { align-self: start; justify-self: start; margin-inline-start: clamp(.5rem, 4vw, 2.4rem) }

/* Plaques and clues */

.plaque { display: grid; gap: .5rem; padding: .6rem .85rem .85rem; border: 1px solid var(--brass); border-radius: var(--radius); background: color-mix(in srgb, var(--brass) 22%, var(--card)) }
.plaque.gone { border: 1px dashed var(--input); background: none; color: var(--muted-foreground) }
.plaque.gone :is(.question, .answer) { text-decoration: line-through }
.plaque.gone .letter { background: var(--muted); color: inherit }
.plaque-heading { display: flex; flex-wrap: wrap; align-items: center; gap: .25rem .5rem; min-height: 2rem }
.plaque-heading .row { --gap: .25rem; margin-inline-start: auto }
.clue { position: relative; display: flex; align-items: center; gap: .6rem }
.question { flex: 1; min-width: 0 }
.digit-sum { display: block }
.answer { font-variant-numeric: tabular-nums }
.letter { flex: none; display: inline-block; min-width: 1.6em; padding-inline: .25em; border-radius: .3em; background: var(--brass); color: var(--brass-text); font-family: var(--font-heading); font-weight: 700; line-height: 1.6; text-align: center }
.clue-fields { display: grid; grid-template-columns: minmax(0, 1fr) 6rem auto; gap: .5rem; align-items: start }
.clue-fields > button { margin-top: 1.6rem }
.stop > button { align-self: start; justify-self: start }

/* Formulas */

.formula { font-size: 1.15rem; line-height: 1.9; font-variant-numeric: tabular-nums }
.leg { display: grid; gap: .4rem; margin-inline-start: clamp(.5rem, 4vw, 2.4rem); padding-inline-start: 1rem; border-inline-start: 3px dotted var(--primary); scroll-margin-block: 7rem; outline: none }
.leg.broken { border-color: var(--destructive) }
.leg-title, .outcome { display: flex; align-items: center; gap: .4rem }
.leg-title { color: var(--muted-foreground); font-weight: 600 }
.outcome > svg { flex: none }
.suggestions { display: grid; gap: .5rem; padding: 0; list-style: none }
.suggestions li { display: flex; align-items: center; gap: .75rem; padding: .6rem .85rem; border: 1px solid var(--border); border-radius: var(--radius); background: var(--card) }
.suggestions li > div { flex: 1; min-width: 0; display: grid; gap: .2rem }
.suggestions .badge { white-space: normal }
.suggestions .row, .usable-clues { --gap: .35rem }

/* Publishing */

.publish-bar { display: flex; flex-wrap: wrap; align-items: center; gap: .5rem 1rem; padding-block: .75rem }
.publish-bar > div { flex: 1 1 16rem }
.publish-bar .link { height: auto; white-space: normal; text-align: start; overflow-wrap: anywhere }
.publish-bar.urgent { border-color: var(--destructive); background: color-mix(in srgb, var(--destructive) 7%, var(--card)) }
.route-changes { margin-block: 0; font-weight: 600; overflow-wrap: anywhere }
.still-waiting { display: grid; gap: .25rem; overflow-wrap: anywhere }
.still-waiting > * { margin-block: 0 }
@media (min-width: 56rem) {
  .publish-bar { position: sticky; top: var(--look-bars); z-index: 1; box-shadow: 0 2px 10px #0001 }
}

/* Walking */

.invitation { max-width: 42rem; font-size: 1rem }
.how-to-play { display: grid; gap: .85rem; padding: 0; list-style: none }
.how-to-play li { display: flex; align-items: center; gap: .75rem }
.how-to-play svg { flex: none; box-sizing: content-box; padding: .55rem; border-radius: 50%; background: var(--brass); color: var(--brass-text) }
.standing { outline: none; scroll-margin-top: 5rem }
.standing progress { width: 100% }
.behind { margin-top: 1rem; color: var(--muted-foreground) }
.way-on { border: 2px solid var(--primary) }
.way-on h2 { display: flex; align-items: center; gap: .5rem }
.way-on .formula { font-size: clamp(1.2rem, 4vw, 1.6rem) }
.repair-notice { display: grid; gap: .25rem; overflow-wrap: anywhere }
.unlock { display: grid; grid-template-columns: minmax(0, 18rem) auto; gap: .5rem; align-items: start; justify-content: start }
.unlock input { height: 2.75rem; font-size: 1.25rem; letter-spacing: .08em }
.unlock > button { height: 2.75rem; margin-top: 1.6rem; padding-inline: 1.25rem }
.finish { display: grid; justify-items: center; gap: .5rem; padding-block: 2rem; text-align: center; border-color: var(--brass); background: color-mix(in srgb, var(--brass) 45%, var(--card)) }
.finish svg { width: 2.5rem; height: 2.5rem; color: var(--primary-text) }
.finish h2 { font-family: var(--font-heading); font-size: 1.6rem }
.clue input { flex: none; width: 6.5rem; height: 2.5rem; font-size: 1rem; text-align: center }
/* The mark lies over the field's edge, so that nothing moves under a finger as it comes and goes. */
.unsaved { position: absolute; inset-inline-end: 1.25rem; top: calc(50% + .8rem); width: 4rem; border-radius: .3em; background: var(--brass); color: var(--brass-text); font-size: .75rem; font-weight: 600; line-height: 1.3; text-align: center; pointer-events: none }
.refused-note { overflow-wrap: anywhere }
.working { overflow-wrap: anywhere }
.working strong { color: var(--foreground) }

/* Reports */

.report { display: flex; flex-wrap: wrap; align-items: center; gap: .5rem .75rem; padding-block: .75rem; border-color: var(--brass); background: color-mix(in srgb, var(--brass) 45%, var(--card)) }
.report > div { flex: 1 1 14rem; overflow-wrap: anywhere }
.report p { margin: 0 }
