@import "stet/look";

/* The green of a footpath sign, with the brass of a plaque for clues. */
@palette { color: #2f6b45; gray: warm }

:root {
  --font-heading: "Iowan Old Style", "Palatino Linotype", Palatino, Georgia, serif;
  --brass: light-dark(#f1dfae, #54431a);
  --brass-text: light-dark(#553f08, #f7e7b9);
}

.sign-in { width: 100%; max-width: 24rem; margin-inline: auto }
.signed-out { visibility: hidden }
.sign-in-again { width: 26rem; border: 0; background: none; box-shadow: none }
.sign-in-again[open] { display: grid; gap: 1rem }
.sign-in-again > .row { order: -1 }
.sign-in-again::backdrop { background: var(--background) }
fieldset[name=code] { display: contents }

.form-dialog { width: 38rem }
.form-dialog > h2 { margin-bottom: 1rem }

.trail-cards { display: grid; grid-template-columns: repeat(auto-fill, minmax(min(19rem, 100%), 1fr)); gap: 1rem; padding: 0; list-style: none }
.trail-card { position: relative; display: flex; flex-direction: column; gap: .5rem; overflow-wrap: anywhere }
.trail-card h3 { font-size: 1.25rem }
