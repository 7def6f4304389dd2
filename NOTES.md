# Notes

## Open questions
There are none.

README.md gives the limits that the owner has settled.

## Rules that must always hold
1. Every published formula gives its stop's grid number exactly. It adds and multiplies whole numbers, and uses only clues at earlier, open stops whose plaques are still there. Each letter in it stands for one clue alone.
2. A seeker is never shown a clue's answer, even as its digit sum, or another seeker's notes.
3. A seeker is never shown the name, place, directions or questions of a stop that they haven't reached, even one that's behind them. They're shown only the next one's formula, which never has that stop's number written in it.
4. A seeker reaches a stop only by typing its grid number while it's their next. Nobody can unlock a closed stop.
5. Nothing undoes a seeker's progress. Only they can change their walk, and it only grows. No change of route takes a stop, a note or a finish from them, or gives them a stop. Published stops are never removed or reordered, and the first and last stay first, last and open.
6. Seekers see a repair, or any other edit to the stops, only once it's published. That a plaque has gone, or a stop has closed, shows at once.
7. Only a trail's setter can see its draft, or change the trail.
8. No formula is saved with an answer written in it, or if it would give its stop's number with every clue as 0. That's any clue's answer, even one that's lost or at a closed stop, in the draft or the published trail, and each answer that a withdrawn formula used, until that stop's repair is published. Every proposal can be saved.
9. Publishing never takes a working formula from seekers without giving them a right one. So it's refused, naming the stop that needs a formula, if a seeker who now has one would be left waiting.
10. A warning tells a seeker only that a clue has changed, never its answer or whether their note is right.
11. Every formula that a seeker is shown leads to an open stop, and uses only clues that still exist at open stops that they themselves have reached.
12. A digit sum that's shown is always that of the clue's published answer.
13. While a trail's "Show digit sums" is off, seekers are sent nothing about any answer's digits.
14. Turning that setting on or off changes nobody's stops, notes or tries.
15. A note that a seeker has typed is never dropped without their being shown its number, and nobody else is shown it.
16. A note whose clue got a new answer that its page hadn't yet heard of gets the warning, whether or not its number is right.

| Who | May see | May do |
|-|-|-|
| A visitor | Nothing | Join, and sign in |
| Anyone signed in | Each open trail's title, area, summary and setter, how many open stops it has, and how many people have finished | Start an open trail, and set trails of their own |
| A seeker | The stops that they've reached, with their plaques and questions, the next formula, their own notes, and digit sums if the trail shows them | Keep notes, try a number, and report a missing plaque |
| A trail's setter | All of her trail, each seeker's latest and next stop, and who has reported a plaque | Edit, publish, repair, divert and close it |
| Staff and admins | The list of accounts, and no more of a trail than anyone else | Look after accounts |

## Other rules
- Starting a trail reveals its first stop, which has no formula.
- A formula has to use at least one clue.
- Rule 8 applies only as a formula is saved. One that's already saved stays valid, and can be published or restored by a discard, even if a later answer matches a number in it.
- A trail can first be published once it has two stops, and every stop but the first has a right formula.
- After that, an open stop whose formula is already withdrawn needn't have a right one. It stays withdrawn, its seekers go on waiting, and her draft keeps its broken formula. Her other edits to that stop are published, so a new grid number is the one that unlocks it.
- A plaque can carry several clues, and they all go when it does.
- A seeker who already has the right number can use it while its formula is withdrawn.
- After five wrong numbers in a row, a seeker has to wait five minutes.
- A note is made when its field is left, or the tab is hidden, reloaded or closed. Until the server has it, it stays in its field, marked as unsaved, and counts in the worked sum. So does a rubbing out.
- Unsaved notes wait on the device for that account, even through a sign-out, and are sent from any screen. One that the server refuses, as when its clue has been removed, is quoted at the top of every screen until it's dismissed or typed again.
- What's typed while a page is loading is kept, and a note that's left then is saved once it has loaded.
- A seeker's notes are never checked against the answers. They're kept through repairs, with a warning if the question has changed.
- When a publishing changes a clue's answer, everyone who noted that clue earlier is warned beside the note, and in the worked sum if that uses it. They keep their number. The warning stays, even if the answer is changed back, until they note the clue again or confirm the same number. A note or a confirmation counts from the trail as the page had it at the last keystroke or the press, however late it's saved. That goes for its question too.
- A page from a release that had no unsaved notes can't say what it has heard. Its note gets the warning if the answer has changed since that release was replaced, and its seeker is asked to reload before confirming.
- A seeker is told of a repair, with the setter's message, only if it was published after they set out.
- Up to three formulas are proposed. The first keeps the broken one's terms that still work and give nothing away, if it can make up the rest, and the others favor the nearest stop's clues. None has a constant that's over half of the grid number. They keep that order even when all three would send someone back.
- Clues get letters in the order that they're entered, and a letter is never used again.
- A plaque that seekers can see has to be marked as gone before it's removed. One that comes back reaches them when that's published.
- Discarding changes takes the draft back to what was last published. A stop that's waiting gets the formula that was withdrawn. A plaque that's gone for seekers stays gone, and a stop that's closed for them stays closed.
- Changes to a trail's title, area, summary and "Show digit sums" show at once, and a discard doesn't undo them.
- A published trail can be closed, but not deleted. Those who have started it can still finish.
- A dialog that she types in closes at Cancel or Escape, and not at a tap outside it.
- A setter can walk her own trail, and then counts as a seeker.
- A person can set 50 trails. A trail has up to 30 stops, counting closed ones, a stop 8 plaques, and a plaque 4 clues. Answers and constants run from 0 to 999,999, and a formula has up to 60 characters besides spaces. No stop can be at 000 000.

## Diversions
- She can close any published stop but the first and last, after confirming. The formulas that use its clues are withdrawn. Those who had reached it keep it, marked as closed, with their notes.
- A closed stop needs no formula. Its own is withdrawn too, so rule 8 goes on hiding the answers that it used, and her draft keeps it for when the stop reopens.
- Reopening a stop, and adding one between the first and last, are edits to her draft. Publishing is refused until such a stop has a right formula. A new stop can be moved or removed until it's published.
- A reopened stop's formula counts as a repair, and comes with her message. A new stop's doesn't.
- A seeker's next stop is the first open one after the furthest that they've reached. But if its published formula uses a clue at a stop that they haven't reached, the earliest such stop comes next instead, and the same goes for that stop's formula. They're then told to go back for a clue. If the next stop's formula is withdrawn, they wait.
- Reaching the last stop finishes the trail for good, whatever they've missed.
- A seeker is told that the route has changed while their next stop differs from the one that they were given at their latest unlock, or at the start.
- A number from a screen that still showed the way to another stop gets that message, and costs no try. If they've unlocked a stop since, they're told that they're no longer at that one. No change of route clears misses or a pause.
- A seeker's stops are numbered and mapped in the order that they reached them. Their total is those, plus the open stops after their furthest, so a stop that they're going back to counts once they reach it.
- Her route and map number all of her stops, and mark those that are closed or unpublished. Her list of seekers says who is going back, waiting, or both.
- The publishing dialog names the stops being added or reopened. It counts the unfinished seekers who would have to go back, now or later, including any who already have to. A formula that stays withdrawn sends nobody back.
- A proposal says how many seekers it would send back for a missed stop, if it were published with the rest of her draft.

## Digit sums
- "Show digit sums" is on a trail's cover, and is off until its setter turns it on. Her form says that it makes the trail easier to guess from home.
- While it's on, each clue at a stop that a seeker has reached has a line such as "Its digits add up to 24", whether or not they've made a note. The digits are added once, so 1887 gives 24, and not 6.
- A clue has no sum if its plaque has gone, its stop is closed, or its answer has just one digit. It then looks as it does with the setting off.
- Seekers do the comparing. No note is checked against a sum.
