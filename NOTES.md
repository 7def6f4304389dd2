# Notes

## Open questions
There are none. README.md gives the limits that the owner has settled.

## Rules that must always hold
1. Every published formula gives its stop's grid number exactly. It adds and multiplies whole numbers, and uses only clues at earlier stops whose plaques are still there. Each letter in it stands for one clue alone.
2. A seeker is never shown a clue's answer, or another seeker's notes.
3. A seeker is never shown a stop that they haven't reached. All they get of the next one is its formula, which never has that stop's number written in it.
4. A seeker reaches the next stop only by typing its grid number.
5. Nothing undoes a seeker's progress. Only they can change their walk, it only goes forward, and a published trail keeps its stops in their order.
6. Seekers see a repair, or any other edit to the stops, only once it's published. That a plaque has gone shows at once.
7. Only a trail's setter can see its draft, or change the trail.
8. No formula is saved with an answer written in it, or if it would give its stop's number with every clue as 0. That's any clue's answer, lost or not, in the draft or the published trail, and each answer that a withdrawn formula used, until that stop's repair is published. Every proposal can be saved.
9. Publishing never takes a working formula from seekers without giving them a right one.
10. A warning tells a seeker only that a clue has changed, never its answer or whether their note is right.

| Who | May see | May do |
|-|-|-|
| A visitor | Nothing | Join, and sign in |
| Anyone signed in | Each open trail's title, area, summary and setter, how many stops it has, and how many people have finished | Start an open trail, and set trails of their own |
| A seeker | The stops that they've reached, with their plaques and questions, the next formula, and their own notes | Keep notes, try a number, and report a missing plaque |
| A trail's setter | All of her trail, how far each seeker has come, and who has reported a plaque | Edit, publish, repair and close it |
| Staff and admins | The list of accounts, and no more of a trail than anyone else | Look after accounts |

## Other rules
- Starting a trail reveals its first stop, which has no formula.
- A formula has to use at least one clue.
- Rule 8 applies only as a formula is saved. One that's already saved stays valid, and can be published or restored by a discard, even if a later answer matches a number in it.
- A trail can first be published once it has two stops, and every stop but the first has a right formula.
- After that, a stop whose formula is already withdrawn needn't have a right one. It stays withdrawn, its seekers go on waiting, and her draft keeps its broken formula. Her other edits to that stop are published, so a new grid number is the one that unlocks it.
- A plaque can carry several clues, and they all go when it does.
- A seeker who already has the right number can use it while its formula is withdrawn.
- After five wrong numbers in a row, a seeker has to wait five minutes.
- A note is saved when its field is left. If the tab is reloaded or closed first, what was typed is quoted back.
- A seeker's notes are never checked against the answers. They're kept through repairs, with a warning if the question has changed.
- When a publishing changes a clue's answer, everyone who noted that clue earlier is warned beside the note, and in the worked sum if that uses it. They keep their number. The warning stays, even if the answer is changed back, until they note the clue again or confirm the same number. A note counts from when the server saves it.
- A seeker is told of a repair, with the setter's message, only if it was published after they set out.
- Up to three formulas are proposed. The first keeps the broken one's terms that still work and give nothing away, if it can make up the rest, and the others favor the nearest stop's clues. None has a constant that's over half of the grid number.
- Clues get letters in the order that they're entered, and a letter is never used again.
- A plaque that seekers can see has to be marked as gone before it's removed. One that comes back reaches them when that's published.
- Discarding changes takes the draft back to what was last published. A stop that's waiting gets the formula that was withdrawn. A plaque that's gone for seekers stays gone.
- Changes to a trail's title, area and summary show at once.
- A published trail can be closed, but not deleted. Those who have started it can still finish.
- A setter can walk her own trail, and then counts as a seeker.
- A person can set 50 trails. A trail has up to 30 stops, a stop 8 plaques, and a plaque 4 clues. Answers and constants run from 0 to 999,999, and a formula has up to 60 characters besides spaces. No stop can be at 000 000.
