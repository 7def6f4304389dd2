# Reviews

## 2027-01-08, after digit sums

**What I tried.** On the built server: 140 runs of 90 random edits, losses, diversions, discards and unlocks, with sums and formulas worked out separately; the largest trail (960 clues, with every text at its limit); killing and restarting it; data saved by the first release and by the last; twelve guesses at once; and a visitor, a stranger, a seeker and an admin on the setter's calls. None of that went wrong. In scenes: two tabs editing one cover or plaque, odd numbers, lost signal, reloads, closed tabs and a phone's width. I didn't try a tab that was left open across a deploy.

Each case below starts from the example, published, with Bo at the Old Quay.

### Bugs

1. **Notes that were typed with no signal can be lost without being quoted back.**
   - Input: Bo's signal drops. He notes 1887 for A and 12 for B, and pockets the phone five seconds later, which hides the tab. Ten minutes on he has a signal, and the tab reloads, as when a phone has discarded it. In a scene: `set_network(:offline)`, the two notes, `wait(5s)`, `hide()`, `wait(10m)`, `set_network(:ok)`, `reload()`, `show()`.
   - Right answer: he's shown 1887 and 12. NOTES.md says that if the tab is reloaded or closed before a note is saved, what was typed is quoted back, and README.md promises that for a note that can't be saved. They are quoted if he reloads or closes the tab at five seconds, while it is still trying to save.
   - What it did: both fields are empty, and the page says only "Your last change wasn't saved before you left." He never sees the numbers again, and has to walk back to the plaques. If the tab stays in view for a minute with no signal, the numbers are quoted, but a reload or a closed tab then leaves empty fields and no notice at all.
2. **A long word in a title runs off a phone's screen.** This only affects the look.
   - Input: the title "Llanfairpwllgwyngyllgogerychwyrndrobwllllantysiliogogogoch", at a width of 360.
   - Right answer: it wraps, since a title may have 80 characters.
   - What it did: the heading of Bo's page is cut off after 27 letters, and the page scrolls sideways.

### For the owner to decide

These are gaps that README.md or NOTES.md names, or that you could have meant. I tried each.

- **A half-minute without a signal empties the notes that were typed in it.** Two are quoted together, as “1887 12”, without their letters. A correction from 1837 to 1887 goes back to 1837. On an outdoor trail this may be common.
- **Digit sums can give a stop away, along with its answers.** Take `A × 218 + B × 84 + 3` with the sums 24 and 3, and suppose that A is a year and B is under 100. Only 1887 and 12 land within 2 km of the Quay, where 574 pairs do with sums off. Her form says just "easier to guess".
- **So can a proposal, even with sums off.** When the Fog bell goes, the only one for the Chapel is `B × 34363 + 21`, and only 12 lands within 5 km. Nothing warns her.
- **An answer from 0 to 9 has no sum,** as with E and K, though the ticket makes no such exception. This is NOTES.md's open question. Rule 2 does call for it.
- **A note that's typed on an out-of-date page gets no warning.** Bo has no signal as she publishes 13 for B. He notes 12, and it's saved ten seconds later. Nothing says that the clue has changed, and his worked sum comes to 412300.
- **Seekers aren't told when a stop moves.** She renames the Chapel and moves it to 412 378. If Bo had reached it, he's shown the new name and place with no notice. If he's waiting for its repair, his page still says "If you already have the number, you can use it", but 412377 costs him a try.
- **An answer can be published in a formula, if the clue comes second.** She adds a clue at the Quay whose answer is 84, and Bo is still shown `A × 218 + B × 84 + 3`.
- **A disabled setter's trail stays open and listed,** and nobody else can repair or close it.
- **After a closing, proposals warn of going back when nobody would.** She closes the Chapel. All three proposals for the Ropewalk say "Needs a clue from back at Old Quay", though that's now the stop just before it, and Bo, her only seeker, is there.

## 2027-01-08, a second review, in a real browser

The code is the same as above, so those bugs and questions still stand.

**What I tried.** I drove the built server from Chromium, and looked where the review above hadn't:
- Tabs from three earlier releases, left open across a deploy with typing in them. Their calls worked, or they were asked to reload.
- Typing while the page is still loading or its script never comes, a session that ends during a note, Back, a correction on a slow line, and an unlock from a second device.
- The setter's dialogs, odd answers, search and paging, the list of seekers, and titles with markup and control characters.
- Invitations, joining with an address that's invited, taken or disabled, staff acting on an admin, and a changed ADMIN_EMAIL.
- The page for 30 stops and 960 clues, which had all its proposals in 1.5 seconds, and 400 seekers who walked and reported, 40 at a time.

I found one small bug, and nothing wrong in the server. I couldn't try README.md's Docker and backup steps, or the `--verify` part of a release, since this toolchain lacks the tools for them.

Each case below starts from the example, published, with Bo at the Old Quay.

### Bugs

1. **If a repair notice is showing, a note that's typed while the page loads is emptied and isn't saved.** It's quoted back, so he only has to type it again.
   - Input: she marks the Lifeboat bench as gone, and publishes `A × 218 + 1011` for the Chapel. Bo opens the trail on a weak signal with nothing cached. I throttled Chromium to 100 kbit/s with 400 ms of latency, which leaves about five seconds between the page showing and its script starting. In that time he types 1887 for A, and leaves the field.
   - Right answer: 1887 is saved, since NOTES.md says that a note is saved when its field is left. The same steps on a trail with no repair do save it.
   - What it did: the field is emptied, no note is saved, and he's told "This page has changed, and your text may not have been saved. You had typed: “1887”", though nothing had changed. With another repair, a correction from 1837 to 1887 went back to 1837, and the worked sum used that. It happened in all five tries, one of them at 240 kbit/s.

### For the owner to decide

- **A tap outside a dialog throws away what she has typed in it.** She fills in a new stop with its directions, or a plaque with its question and answer, and taps beside the dialog, as one might to put a phone's keyboard away. It closes with no question and no quote, and is empty when she opens it again. A reload would have given the text back.
- **A press while the page is loading is ignored, with no notice.** On the signal above, Bo types 412377 and presses Unlock. The number stays and nothing happens, even once the page has loaded, until he presses again. "Start walking" is ignored too.
- **The notice of a reworded question can't be confirmed.** Bo notes 1887 for A, and she publishes new wording with the same answer. "When you noted this, the question was…" stays after he types 1887 again, and after a reload. Unlike the warning of a changed answer, it has no "It's still 1887" button.
- **Her list of seekers numbers stops differently from her route.** She closes the Chapel and repairs the Ropewalk, and Bo unlocks it. Her list has him at "Stop" 2, The Ropewalk, while her route calls that stop 3 and the Chapel stop 2.
- **A circular trail's map has no stop 1.** If the last stop has the first one's grid number, its pin covers the first.
