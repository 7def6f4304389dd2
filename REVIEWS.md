# Reviews

## 2027-01-08, after digit sums

**What I tried.** On the built server: 140 runs of 90 random edits, losses, diversions, discards and unlocks, with sums and formulas worked out separately; the largest trail (960 clues, with every text at its limit); killing and restarting it; data saved by the first release and by the last; twelve guesses at once; and a visitor, a stranger, a seeker and an admin on the setter's calls. None of that went wrong. In scenes: two tabs editing one cover or plaque, odd numbers, lost signal, reloads, closed tabs and a phone's width. I didn't try a tab that was left open across a deploy.

Each case below starts from the example, published, with Bo at the Old Quay.

### Bugs

1. **Notes that were typed with no signal can be lost without being quoted back.**
   - Input: Bo's signal drops. He notes 1887 for A and 12 for B, and pockets the phone five seconds later, which hides the tab. Ten minutes on he has a signal, and the tab reloads, as when a phone has discarded it. In a scene: `set_network(:offline)`, the two notes, `wait(5s)`, `hide()`, `wait(10m)`, `set_network(:ok)`, `reload()`, `show()`.
   - Right answer: he's shown 1887 and 12. NOTES.md says that if the tab is reloaded or closed before a note is saved, what was typed is quoted back, and README.md promises that for a note that can't be saved. They are quoted if he reloads or closes the tab at five seconds, while it is still trying to save.
   - What it did: both fields are empty, and the page says only "Your last change wasn't saved before you left." He never sees the numbers again, and has to walk back to the plaques. If the tab stays in view for a minute with no signal, the numbers are quoted, but a reload or a closed tab then leaves empty fields and no notice at all.
2. **A long word in a title runs off a phone's screen.** This only affects the look.
   - Input: the title "Llanfairpwllgwyngyllgogerychwyrndrobwllllantysiliogogogoch", at a width of 360.
   - Right answer: it wraps, since a title may have 80 characters.
   - What it did: the heading of Bo's page is cut off after 27 letters, and the page scrolls sideways.

### For the owner to decide

These are gaps that README.md or NOTES.md names, or that you could have meant. I tried each.

- **A half-minute without a signal empties the notes that were typed in it.** Two are quoted together, as “1887 12”, without their letters. A correction from 1837 to 1887 goes back to 1837. On an outdoor trail this may be common.
- **Digit sums can give a stop away, along with its answers.** Take `A × 218 + B × 84 + 3` with the sums 24 and 3, and suppose that A is a year and B is under 100. Only 1887 and 12 land within 2 km of the Quay, where 574 pairs do with sums off. Her form says just "easier to guess".
- **So can a proposal, even with sums off.** When the Fog bell goes, the only one for the Chapel is `B × 34363 + 21`, and only 12 lands within 5 km. Nothing warns her.
- **An answer from 0 to 9 has no sum,** as with E and K, though the ticket makes no such exception. This is NOTES.md's open question. Rule 2 does call for it.
- **A note that's typed on an out-of-date page gets no warning.** Bo has no signal as she publishes 13 for B. He notes 12, and it's saved ten seconds later. Nothing says that the clue has changed, and his worked sum comes to 412300.
- **Seekers aren't told when a stop moves.** She renames the Chapel and moves it to 412 378. If Bo had reached it, he's shown the new name and place with no notice. If he's waiting for its repair, his page still says "If you already have the number, you can use it", but 412377 costs him a try.
- **An answer can be published in a formula, if the clue comes second.** She adds a clue at the Quay whose answer is 84, and Bo is still shown `A × 218 + B × 84 + 3`.
- **A disabled setter's trail stays open and listed,** and nobody else can repair or close it.
- **After a closing, proposals warn of going back when nobody would.** She closes the Chapel. All three proposals for the Ropewalk say "Needs a clue from back at Old Quay", though that's now the stop just before it, and Bo, her only seeker, is there.
