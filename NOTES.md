# Notes

## Rules that must always hold
1. Every published formula gives its stop's grid number exactly. It adds and multiplies whole numbers, and uses only clues at earlier, open stops whose plaques are still there. Each letter in it stands for one clue alone.
2. A seeker is never shown a clue's answer, even as its digit sum, or another seeker's notes.
3. A seeker is never shown the name, place, directions or questions of a stop that they haven't reached, even one that's behind them. They're shown only the next one's formula, which never has that stop's number written in it.
4. A seeker reaches a stop only by typing its grid number while it's their next. Nobody can unlock a closed stop.
5. Nothing undoes a seeker's progress. Only they can change their walk, and it only grows. No change of route takes a stop, a note or a finish from them, or gives them a stop. Published stops are never removed or reordered, and the first and last stay first, last and open.
6. Seekers see a repair, or any other edit to the stops, only once it's published. That a plaque has gone, or a stop has closed, shows at once.
7. Only a trail's setter can see its draft, or change the trail.
8. No formula is saved with an answer written in it, or if it would give its stop's number with every clue as 0. That's any clue's answer, even one that's lost or at a closed stop, in the draft or the published trail, and each answer that a withdrawn formula used, until that stop's repair is published. Every proposal can be saved.
9. Publishing never takes a working formula from seekers without giving them a right one. So it's refused, naming the stop that needs a formula, if a seeker who now has one would be left waiting.
10. Every formula that a seeker is shown leads to an open stop, and uses only clues that still exist at open stops that they themselves have reached.
11. A note that a seeker has typed is never dropped without their being shown its number, and nobody else is shown it.
12. No note is checked against its answer or its digit sum. A note gets a warning, right or wrong, if its clue has had a new answer that its page hadn't heard of, and the warning says only that the clue has changed.
13. A digit sum is always that of the clue's published answer. While a trail's "Show digit sums" is off, seekers are sent nothing about any answer's digits, and switching it changes nobody's stops, notes or tries.

| Who | May see | May do |
|-|-|-|
| A visitor | Nothing | Join, and sign in |
| Anyone signed in | Each open trail's title, area, summary and setter, how many open stops it has, and how many people have finished | Start an open trail, and set trails of their own |
| A seeker | The stops that they've reached, with their plaques and questions, the next formula, their own notes, and digit sums if the trail shows them | Keep notes, try a number, and report a missing plaque |
| A trail's setter | All of her trail, each seeker's latest and next stop, and who has reported a plaque | Edit, publish, repair, divert and close it |
| Staff and admins | The list of accounts, and no more of a trail than anyone else | Look after accounts |

## Other rules

### Setting a trail
- Clues get letters in the order that they're entered, and a letter is never used again.
- A formula has to use at least one clue. Once it's saved it can be published, or restored by a discard, even if a later answer matches a number in it.
- A trail can be published once it has two stops, and every open stop but the first has a right formula or is already waiting for its repair.
- Changes to a trail's cover, which has its title, area, summary and "Show digit sums", show at once.
- A discard takes the draft back to what was last published, with the formulas that have been withdrawn since. It doesn't undo a change to the cover, or a loss or a closing that seekers have.
- A published trail can be closed, but not deleted. Those who have started it can still finish.
- Her route and map number all of her stops, and mark those that are closed or unpublished. Her list of seekers says who is going back, waiting, or both.
- A dialog that she types in closes at Cancel or Escape, and not at a tap outside it.

### Lost plaques, closed stops and repairs
- A plaque's clues all go when it does. One that seekers can see has to be marked as gone before it's removed.
- She closes a published stop after confirming. It needs no formula, so its own is withdrawn too, and her draft keeps that for when it reopens. Those who had reached it keep it, marked as closed, with their notes.
- A stop whose formula is withdrawn waits for its repair, through any publishing that has no right formula for it. Her draft keeps the broken one, and her other edits to the stop are published. Its seekers wait too, but its published number still unlocks it.
- Bringing a plaque back, reopening a stop, and adding one between the first and last are edits to her draft. A new stop can be moved or removed until it's published.
- Of the proposals, the first keeps the broken formula's terms that still work and give nothing away, if it can make up the rest, and the others favor the nearest stop's clues. Each says how many seekers it would send back for a missed stop, if it were published with the rest of her draft.
- The publishing dialog names the stops being added or reopened. It counts the unfinished seekers who would have to go back, now or later, including any who already have to.
- A seeker is told of a repair, with the setter's message, only if it was published after they set out. A reopened stop's formula counts as a repair, and a new stop's doesn't.

### Walking
- A seeker's next stop is the first open one after the furthest that they've reached. But if its published formula uses a clue at a stop that they haven't reached, the earliest such stop comes next instead, and the same goes for that stop's formula. They're then told to go back for a clue. A withdrawn formula sends nobody back.
- Reaching the last stop finishes the trail for good, whatever they've missed.
- After five wrong numbers in a row, a seeker has to wait five minutes, even if the route changes.
- A seeker is told that the route has changed while their next stop differs from the one that they were given at their latest unlock, or at the start. A number from a screen that still showed the way to another stop gets that message, and costs no try. If they've unlocked a stop since, they're told that they're no longer at that one.
- A seeker's stops are numbered and mapped in the order that they reached them. Their total is those, plus the open stops after their furthest, so a stop that they're going back to counts once they reach it.
- What's typed while a page is loading is kept, and a note that's left then is saved once it has loaded.

### Notes and digit sums
- A note or a rubbing out is made when its field is left, or the tab is hidden, reloaded or closed. It counts in the worked sum at once, outlasts a sign-out while it's unsaved, and is sent from any screen. If the server refuses it, as when its clue has been removed, it's quoted at the top of every screen until it's dismissed or typed again.
- A note or a confirmation counts from the trail as its page had it at the last keystroke or the press, however late it's saved. If the question has changed since then, the seeker is shown the old one. If the answer has, they keep their number, and are warned beside it and in a worked sum that uses it. That warning stays, even if the answer is changed back, until they note the clue again or confirm the same number.
- A page from a release that had no unsaved notes can't say what it has heard. Its note gets the warning if the answer has changed since that release was replaced, and its seeker is asked to reload before confirming.
- "Show digit sums" starts off, and its form says that it makes the trail easier to guess from home. While it's on, each clue that a seeker can see has a line such as "Its digits add up to 24", noted or not, unless its plaque has gone, its stop is closed or its answer has one digit. The digits are added once, so 1887 gives 24, and not 6.
