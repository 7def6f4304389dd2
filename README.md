# Puzzle Trails

Puzzle Trails is a web app for outdoor puzzle walks. A *setter* hides a route in arithmetic, so that the numbers on the plaques at one stop give the grid number of the next. *Seekers* note what they read, work out the formula, and type in the result to unlock that stop.

Plaques disappear and paths close, so the app also keeps a trail working while people are on it. Seekers can report a missing plaque. When the setter marks it as gone, the formulas that need it are withdrawn, and she's offered new ones from the clues that remain. The one that she publishes appears on the seekers' open pages, and nobody loses their progress. She can also close, reopen and add stops, and turn on digit sums, which let seekers catch a misreading on the spot.

NOTES.md has the rules, and says who may see and do what.

## Running it

You need Stet, and Node 22.15 or later. This serves the app at http://127.0.0.1:8081, and prints the mail that it would send:

    stet run --watch

### An example

A setter can walk her own trail, and then counts as a seeker, so one account is enough.

1. Open the app and press "Create an account". Fill in the form and press "Join". Type the code that's printed in your terminal, and press "Join" again.
2. Go to "Set" and press "Try an example". You now have a draft of Bells and Beacons, which has five stops. Press "Publish", and then "Publish now".
3. Press "Open as a seeker", and then "Start walking". You're given the first stop, the Old Quay, where clue A is on the Fog bell and clue B is on the Lifeboat bench. The formula for stop 2 is `A × 218 + B × 84 + 3`.
4. Now the bench is washed away. Press "Back to setting it", and then "Mark as gone" on the Lifeboat bench. You're told "1 formula will be withdrawn from seekers now, and you'll be offered repairs." Press "Yes, it's gone".
5. The app proposes `A × 218 + 1011`. Press "Use" beside it, and then "Publish repair". Type `The bench has gone.` as the message to seekers, and press "Publish now".
6. Press "Open as a seeker". The bench is marked "Gone", and the new formula is there with your message.
7. The bell was cast in 1887, so type `1887` beside clue A and press Enter. The page shows "From your notes: 1887 × 218 + 1011 = 412377".
8. Type `412377` as "Your result", and press "Unlock". You're told "That's it! Stop 2 is unlocked.", and the Sailors' Chapel appears with its clues.

A grid number has six figures, three east and then three north, in steps of 100 m. So the number 412377 is the place 412 377.

## Limits

### For setters
- A person can set 50 trails. A trail has up to 30 stops, counting closed ones, a stop has up to 8 plaques, and a plaque has up to 4 clues. Answers and constants run from 0 to 999,999, and a formula has up to 60 characters besides spaces. No stop can be at 000 000.
- Published stops can't be removed or reordered, and the first and last can't be closed. A stop that she rewrites is still the same stop, and those who had reached it are shown the new place. Nobody is told that it has moved, and its old number costs a try. To send people somewhere else, she closes it and adds another.
- A formula's times sign can be ×, * or x. An x that ends two or more letters is a times sign if a number or an opening bracket comes next, so `Ax218` is A × 218 and `AXx218` is AX × 218. But `AxB` names the clue AXB, so write `A x B` or `A*B`.
- A formula is refused if any number in it is an answer, even an innocent 3. That's only checked as it's saved, so a clue that's added later can have an answer that a published formula shows. Her own words, such as directions and messages, aren't checked at all.
- Seekers may deduce an answer from formulas that they've seen, such as one with a single clue, or a formula and its repair. That can give the next stop away too, and nothing warns her of a proposal that would.
- Digit sums make that deducing easier, so they can give away a stop along with its answers, and 54 can only be 999,999. An answer from 0 to 9 gets no sum, since that would be the answer itself, so the lack of one shows that it has a single digit.
- After a closing, a proposal may say that it needs a clue from back at a stop, though nobody would have to go back.
- Her list of seekers numbers stops as each seeker reached them, which can differ from her route's numbers.

### For seekers
- A lost plaque or a closed stop withdraws its formulas at once. Their seekers are told that a repair is coming, and have to wait for it unless they already have the number.
- Loading the page and unlocking a stop need a signal, and notes don't. A note stays in its field and on the device, marked as unsaved, until that account has the page open with a signal. Clearing the browser's data loses it.
- If two devices note one clue, the note that was typed later is kept, going by their clocks. If the earlier one was still unsaved, its device shows the number that wasn't kept.
- The notice of a reworded question can't be confirmed. It stays until the note's number is changed.
- A press on "Unlock" or "Start walking" while the page is still loading is ignored, with no notice.
- If the last stop has the first one's grid number, its pin covers the first on the map. A very long word in a title runs off a phone's screen. Setters see both of those too.

### For whoever runs it
- Anyone can join, with a code that's mailed to them, and anyone with an account may set a trail. Calls and accounts aren't capped.
- Staff can invite and disable members. Admins give roles, and can demote or disable each other.
- Staff can't close a trail, so a disabled setter's trail stays open, with nobody to repair it.

## What's proved

`stet prove` proves these things about the server, for every input.

- **Every published formula is right.** It comes to exactly its stop's number, from clues at earlier, open stops whose plaques aren't marked as gone. It uses at least one clue, and doesn't have that number written in it. Each letter belongs to one clue alone.
- **No edit saves a new formula that has an answer written in it,** or that gives its stop's number with every clue as 0. That check refuses no other right formula. Publishing remembers the answers that a withdrawn formula used, until its stop is repaired.
- **A lost plaque or a closed stop withdraws just the formulas that need it.** No other plaque or stop is marked, in the draft or for seekers.
- **Each proposal is right.** There are at most three. Each needs its clues, and has no answer written in it, nor a constant over half of the stop's number. There's at least one if a single clue can make such a formula with one of its 40 largest multipliers.
- **Publishing gives seekers the draft that she saw,** with its right formulas. Every open stop but the first then has one, unless it was already waiting for a repair, and no seeker who had a formula is left waiting. A draft that meets those conditions, and has two stops or more, isn't refused. A stop that goes on waiting keeps its broken formula.
- **Only a publishing, a loss or a closing changes what seekers walk,** and none of them undoes anyone's progress. After a publishing or a closing, the cover counts the open stops.
- **Only the right number unlocks a stop.** A walk begins at the first stop, and gains the next just when its seeker sends that stop's published number, outside a pause, from a screen that showed the way there. The fifth miss in a row begins a pause of five minutes.
- **A seeker's next stop is the one that NOTES.md gives.** It's open, and they haven't reached it. Each clue in their formula can still be read at a stop that they've reached.
- **A note that the server accepts is saved,** and no other note changes. Unless it's from an earlier release's page, it never replaces one that was typed later, and isn't otherwise refused if the seeker can see its clue. A publishing gives a *stamp* to just the clues whose answers it changes, and a note is saved as stale just if its page sent another stamp.
- **Digit sums are those of the published answers.** They're sent just when NOTES.md says, and none is its own answer. Changing a cover changes nobody's stops, notes or tries.
- **A seeker's replies don't depend on what's hidden from them.** That's the answers, the draft, the stops that they haven't reached, and every formula and repair message but the next. It covers their trail, their lists of trails, and the reply to a start, a note, a report or a wrong number. There are three exceptions:
  - With digit sums on, they learn each sum, or that an answer has one digit.
  - They learn how many stops are left, whether their next stop has changed or is behind them, and its place in the order that the stops were published.
  - They learn that the answer to a clue that they can see has changed. They're sent its stamp, and their warnings go by its count of changes.
- **Only its setter can change a trail,** or query its draft, proposals, reports and seekers. Only a seeker can change their walk or their notes, or report in their name. The compiler limits which functions can open a draft or a note.

The proofs take the store's and the sign-in's libraries on trust, and say nothing of a call that panics. They also rely on three rules that are checked on every change instead, so that a change which breaks one isn't saved:

- No two of a draft's stops or plaques share an id.
- A plaque or a stop that's lost in the draft is lost for seekers too.
- Published stops keep their order, and the first and last keep their places and stay open.

Rows that an earlier release saved are checked as the server starts, for their formulas, letters, ids, lost plaques and closed stops.

## What's only tested

`stet test` runs the tests, and `stet test --scripts` also drives the built server from Chromium. They cover stale screens, races, lost replies, outages, reloads and restarts, and src/model.tests compares the server with a plain model. Whatever isn't listed above rests on them, and these parts matter most.

- **The whole page is only tested.** That includes drawing each sum beside the right clue, and keeping, stamping, warning of and quoting a seeker's notes.
- **So is the rest of what's kept from a seeker.** The tests check that they're never sent another's notes or progress, an unpublished cover or a count of changes, that a stamp gives nothing more away, and that no other reply gives a draft away.
- **For formulas,** they cover reading and printing them, that a clue keeps its letter and none is used again, and that a saved formula survives a later answer that matches a number in it. The proof about saving them doesn't cover copying the example, or later code that saves a draft without `save_draft`.
- **For repairs,** they cover that she can mark a loss at all, that it lasts through her later edits, and that a withdrawn formula is recorded. They also cover finding proposals with several clues, what those keep, their order, and that their text can be saved.
- **For publishing,** they cover what a discard restores, which repair a seeker is told of, which stop a refusal names, and who would have to go back. They check that her other actions never publish, and never fail the check on the order of stops.
- **For walking,** they cover reading the digits that were typed, a seeker's total of stops, the notice that they're going back, and the count of finishers.
- **For notes and digit sums,** they check that each stamp is new, that a saved note gets its warning when the answer changes, that no note is compared with its sum, and that the setting starts off, can be changed and lasts.

Nothing checks whether the time that a reply takes gives anything away, and nothing limits what a seeker can work out from a formula.

## Finding your way

The server and the page both use share/. There, course.stet says when a formula is right, faults.stet says when one can be saved, and staleness.stet says why a note is stale.

The server is in src/. Start with state.stet and access.stet. The longer lemmas are in src/proofs.

| For | Read |
|-|-|
| The tables, and the rules that every change has to pass | state.stet, state/rules.stet and state/invariants.stet |
| Who may see and do what | access.stet |
| A published trail, and how it follows from the last | edition.stet |
| Publishing, and what it would do to those underway | publishing.stet and impact.stet |
| Lost plaques, closed stops and their repairs | publishing/losses.stet, withdrawal.stet and proposals.stet |
| Unlocking a stop, and where a seeker goes next | seeking.stet, walk.stet and wayfinding.stet |
| Saving notes | notebook.stet |
| What a seeker is shown | route.stet and digit_sums.stet |
| The proof of what they aren't shown | secrecy.stet |

The tests' shared helpers are in src/fixtures, which has two trails to start from: Harbor Lights, with three stops, and the example. Tests that need no server use share/plain_courses.tests. The helpers that came with Stet's starter, such as `play`, `joined` and `invited`, are where its guide says, in main.tests, account.tests and people.tests.

The page is in site/, with the setter's screens in site/src/setter and the seeker's in site/src/seeker, where unsaved_notes.stet keeps notes until the server has them. test/loading.mjs types into the built server's screens before their script has come.

The page uses Stet's look, data table, sortable list, dialogs, tabs, toasts and icons, and `typing.saver` holds unsaved notes. It leaves out that saver's own messages, which ask whose text to keep, since a note's time decides that. It also leaves out extra/zoomable, since the sketch map has no finer detail to zoom in on, extra/diff_view, since a formula is one line that's replaced whole, and widgets/relative_time, since the server draws its title differently, which makes a page drop what was typed while it loaded. It has no menus or tooltips, so that every action is in plain view on a phone.

## Putting it online
Stet's pages are experimental, and `stet doc KNOWN.pages` lists their known bugs. The Docker and backup steps below are untried, as is `--verify`, since the toolchain that the app was written with lacks the tools for them.

For a hosting service, run `stet release --verify --target x86_64-linux-gnu` and then `stet deploy docker`, which adds a Dockerfile and out/backup. Ship everything in out/, and give it these settings. `stet doc DEPLOY BACKUPS` has the rest.
- HOST=0.0.0.0 serves other machines, and PORT is 8080 by default. HOSTS lists the names that people call it by, separated by commas, such as notes.example.com or a router's nas.lan or nas.fritz.box. The server refuses any other, apart from an address or a local name such as localhost.
- STET_BEHIND_PROXY=https says that a proxy in front of it handles TLS. With no proxy, as on a local network, set it to `none`. Passwords and cookies then travel unencrypted.
- DATA is the folder that it saves in, which has to be on a disk that lasts. After the first start, set DATA_THERE=1, so that it won't start empty if that disk is missing. Back it up with `out/backup --from FOLDER --to NEW_FOLDER`, and never with cp.
- ADMIN_EMAIL and ADMIN_PASSWORD add an admin. Use an address that's yours, since its mail can reset the password. If no admin can sign in, a new address adds another.
- SMTP is the mail relay's HOST:PORT, and SMTP_LOGIN is user:password@HOST if it needs a login. MAIL_FROM is the sender's address, and SITE_URL is where a mail's links lead.
