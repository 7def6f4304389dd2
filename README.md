# Puzzle Trails

An outdoor puzzle trail, where numbers read from plaques give the next stop's grid number.

- **Setters** enter stops, plaques, private answers and formulas. When a plaque disappears, the app proposes formulas from the clues that remain, and the setter publishes the one that she likes. A stop with no repair yet doesn't hold up the others. She can also close a stop, reopen it or add new ones while people are walking. On a trail's cover she can turn on digit sums, which let seekers catch a misreading on the spot.
- **Seekers** note what they read, with or without a signal, and type in their result to unlock the next stop. They can report a missing plaque, and a repair appears on their open page, as does a warning if a clue that they noted has changed. If the route changes they're told, and they're sent back for a stop that they missed only if a formula needs its clue.

NOTES.md has the rules, and who may see and do what.

## Starting it

    stet run --watch    # serves it at http://127.0.0.1:8081, and prints the mail that it would send
    stet test           # this and the line above need Node 22.15 or later
    stet prove
    stet test --scripts # also drives the built server from Chromium

Create an account, go to Set and choose "Try an example". Publish it, and then mark a plaque as gone or close a stop. A setter can walk her own trail, and then counts as a seeker. Starting a trail reveals its first stop, which has no formula.

Anyone can join, with a code that's mailed to them. Staff can invite and disable members. Admins give roles, and can demote or disable each other.

## Limits
- A grid number has six figures: three east and then three north, in steps of 100 m. So 412 377 is the number 412377. No stop can be at 000 000.
- A person can set 50 trails. A trail has up to 30 stops, counting closed ones, a stop 8 plaques, and a plaque 4 clues. Answers and constants run from 0 to 999,999, and a formula has up to 60 characters besides spaces.
- A lost plaque or a closed stop withdraws its formulas at once. Their seekers are told that a repair is coming.
- Seekers may deduce an answer from formulas that they've seen, such as one with a single clue, or a formula and its repair. That can give the next stop away too, and nothing warns her of a proposal that would. A setter's own words aren't checked.
- Digit sums make that deducing easier, so they can give away a stop along with its answers, and 54 can only be 999,999. An answer from 0 to 9 gets no sum, since that would be the answer itself, so the lack of one shows that it has a single digit.
- A formula's times sign can be ×, * or x. An x that ends two or more letters is a times sign if a number or an opening bracket comes next, so `Ax218` is A × 218 and `AXx218` is AX × 218. But `AxB` names the clue AXB, so write `A x B` or `A*B`.
- A formula is refused if any number in it is an answer, even an innocent 3. That's only checked as it's saved, so a clue that's added later can have an answer that a published formula shows.
- Loading the page and unlocking need a signal, and notes don't. A note stays on the device, marked as unsaved, until that account has the page open with a signal. Clearing the browser's data loses it.
- If two devices note one clue, the note that was typed later is kept, going by their clocks. If the earlier one was still unsaved, its device shows the number that wasn't kept.
- Published stops can't be removed or reordered, and the first and last can't be closed. A stop that she rewrites is still the same stop, and those who had reached it are shown the new place. Nobody is told that it has moved, and its old number costs a try. To send people somewhere else, she closes it and adds another.
- Anyone with an account may set a trail. Staff can't close one, so a disabled setter's trail stays open, with nobody to repair it. Calls and accounts aren't capped.
- A press on Unlock or "Start walking" while the page is still loading is ignored, with no notice.
- The notice of a reworded question can't be confirmed. It stays until the note's number is changed.
- After a closing, a proposal may say that it needs a clue from back at a stop, though nobody would have to go back.
- Her list of seekers numbers stops as each seeker reached them, which can differ from her route's numbers.
- If the last stop has the first one's grid number, its pin covers the first on the map.
- A very long word in a title runs off a phone's screen.

## What's proved, and what's tested

Each point gives what's proved, and then any part of the rule that isn't. The numbers are those of the rules in NOTES.md.

### Formulas (rules 1 and 8)
- Every published formula comes to exactly its stop's number, from clues at earlier, open stops whose plaques aren't marked as gone. It uses at least one clue, and doesn't have that number written in it. Reading and printing a formula are only tested.
- Marking a plaque as gone, or closing a stop, marks that one alone, in the draft and for seekers. The formulas that use its clues are withdrawn, as is a closed stop's own, and the others stay as they were. It's only tested that she can do either, and that it lasts through her later edits.
- Each letter belongs to one clue alone. It's only tested that a clue keeps its letter, and that a removed clue's letter isn't used again.
- No edit saves a new formula that has an answer written in it, or that gives its stop's number with every clue as 0. That check refuses no other right formula. The proof doesn't cover copying the example, or any later code that saves a draft without `save_draft`. It's only tested that a saved formula stays valid when a later answer matches a number in it.
- Publishing remembers the answers that a withdrawn formula used, until its stop is repaired, so that no new formula can show them. Recording the formula as it's withdrawn is only tested.

### Proposals
- There are at most three. Each is right, needs its clues, and has no answer written in it, nor a constant over half of the stop's number.
- There's at least one if a single clue can make such a formula, as in A × 218 + 1011, with one of its 40 largest multipliers. Otherwise the search may find none, and the setter is told.
- Finding those with several clues, what they keep of the broken formula, their order, and that their text can be saved are only tested.

### Publishing (rules 6 and 9)
- Only publishing, marking a plaque as gone and closing a stop can change the stops and formulas that seekers walk. It's only tested that her other actions, such as a discard, never publish.
- Publishing gives seekers the stops and the right formulas of the draft that she saw. Every open stop but the first then has a formula, unless seekers were already waiting for its repair. No seeker who had a formula is left waiting. A draft that meets those conditions, and has two stops or more, isn't refused.
- A stop that goes on waiting keeps its formula in her draft, and the one that was withdrawn.
- After a closing or a publishing, the cover counts the open stops.
- Which repair a seeker is told of, which stop a refusal names, and what a discard restores are only tested.

### Walking (rules 4, 5 and 10)
- A walk begins at the first stop. It gains the next just when its seeker sends that stop's published number, outside a pause, from a screen that showed the way there. A number from any other screen changes nothing. The fifth miss in a row begins a pause of five minutes. Reading the digits that were typed is only tested.
- A seeker's next stop is the one that NOTES.md gives. It's open, and they haven't reached it. Each clue in their formula is on a plaque that's still there, at an open stop that they've reached.
- A walk keeps the stops that it has. No change to a published trail alters which stops it has reached, or undoes a finish. That relies on a check, made at every publishing, that the published stops keep their order, and the first and last their places. It's only tested that her edits never fail that check.
- A seeker's total of stops, the notice that they're going back, the count of finishers, and what the setter is told of who would go back are only tested.

### Digit sums (rule 13)
- With the setting off, no clue has a sum.
- With it on, each clue that a seeker is sent has the sum of its published answer's digits, unless its plaque has gone, its stop is closed or its answer has one digit. No clue's sum is its own answer.
- Changing a cover changes nobody's stops, notes or tries, and no draft, published stop or other trail.
- It's only tested that she can change the setting, that it starts off, and that it lasts through her other changes.

### Notes (rules 11 and 12)
- When the server accepts a note, that's the number that is saved, and no other note changes. Unless it's from an earlier release's page, a note never replaces one that was typed later, and isn't otherwise refused if the seeker can see its clue.
- A page sends each note with the stamp that it had for the clue. The note is saved as stale just if that isn't the clue's stamp now, whatever its number is. A publishing stamps the clues whose answers it changes, and no others. It's only tested that each publishing's stamp, which is random, is a new one, and that a stale note is shown with its warning.
- All that the page does with a note is only tested: keeping it for its own account through outages and reloads, giving it the right time and stamp, and quoting it if it's refused.

### What a seeker is sent (rules 2, 3, 12 and 13)
- A seeker is sent just the stops that they've reached, and the next formula as it was published.
- What they're sent is the same whatever the answers are, and whatever is in the draft, at the stops that they haven't reached, or in the other formulas and repair messages. That covers their trail, their lists of trails, and the reply or refusal to a start, a note, a report or a wrong number. Any other reply is only tested. There are three exceptions:
  - With digit sums on, they learn each sum, or that an answer has one digit.
  - They learn how many stops are left, whether their next stop has changed or is behind them, and its place in the order that the stops were published. So being sent back tells them that a formula needs a missed stop.
  - They may learn that the answer to a clue that they can see has changed. They're sent its stamp, which is empty until then. The server also counts just the publishings that change it. It's only tested that they aren't told that count, that a stamp gives nothing more away, and that a saved note gets a warning when the count goes up.
- With digit sums off, a warning can't depend on whether a note is right. With them on, it's only tested that a note is never checked against its sum.
- None of this limits what a seeker can work out from a formula. One with a single clue, or one whose clues have sums, can be enough to find the answers and the next stop from home.
- Nothing checks whether the time that a reply takes gives anything away.

### Who can see and change what (rules 2, 5 and 7)
- Only its setter can change a trail. The queries for its draft, proposals, reports and list of seekers answer her alone.
- Only a seeker can change their walk or their notes, or report in their name.
- Drafts and notes are saved as private to their authors, and the compiler limits which functions can open them. But it's only tested that a seeker is never sent another's notes or progress, or the cover of an unpublished trail, and that no other reply gives a draft away.

### What applies to all of these
**Checked on every change, and not proved:** no two of a draft's stops or plaques share an id, a plaque that's gone from the draft is gone for seekers too, a stop that's closed in the draft is closed for them, and the first and last stops are open. A change that breaks one of those isn't saved. The proofs go by ids, so they rely on the first.

The proofs take the store's and the sign-in's libraries on trust, and say nothing of a call that panics. Rows that an earlier release saved are checked as the server starts, for their formulas, letters, ids, lost plaques and closed stops.

Nothing about the page is proved, not even that a sum is drawn beside the right clue. The compiler only checks that it uses no dialog widget that a tap outside closes, and no widgets/relative_time. Its tests read back what each person sees, and cover stale screens, races, lost replies, outages, reloads and restarts. test/loading.mjs types into the built server's screens before their script has come. src/model.tests plays generated losses, repairs, diversions, discards, digit sums, late notes and guesses against a plain model.

## Finding your way

- share/ has formulas and courses, and says when a formula is right and when it can be saved. Both the server and the page use it.
- src/ is the server. Start with state.stet, which has the data and its rules, and access.stet. Then publishing.stet, withdrawal.stet and proposals.stet have the repairs, wayfinding.stet says where a seeker goes next, impact.stet says what a publishing would do to those underway, route.stet has what a seeker is shown, notebook.stet saves notes, digit_sums.stet adds up an answer's digits, and secrecy.stet proves what they aren't. The longer lemmas are in src/proofs.
- site/ is the page, with the setter's screens in site/src/setter and the seeker's in site/src/seeker, where unsaved_notes.stet keeps notes until the server has them.

The page uses Stet's look, data table, sortable list, dialogs, tabs, toasts and icons, and `typing.saver` holds unsaved notes. It leaves out that saver's own messages, which ask whose text to keep, since a note's time decides that. It also leaves out extra/zoomable, since the sketch map has no finer detail to zoom in on, extra/diff_view, since a formula is one line that's replaced whole, and widgets/relative_time, since the server draws its title differently, which makes a page drop what was typed while it loaded. It has no menus or tooltips, so that every action is in plain view on a phone.

## Putting it online
Stet's pages are experimental, and `stet doc KNOWN.pages` lists their known bugs. The Docker and backup steps below are untried, as is `--verify`, since the toolchain that the app was written with lacks the tools for them.

For a hosting service, run `stet release --verify --target x86_64-linux-gnu` and then `stet deploy docker`, which adds a Dockerfile and out/backup. Ship everything in out/, and give it these settings. `stet doc DEPLOY BACKUPS` has the rest.
- HOST=0.0.0.0 serves other machines, and PORT is 8080 by default. HOSTS lists the names that people call it by, separated by commas, such as notes.example.com or a router's nas.lan or nas.fritz.box. The server refuses any other, apart from an address or a local name such as localhost.
- STET_BEHIND_PROXY=https says that a proxy in front of it handles TLS. With no proxy, as on a local network, set it to `none`. Passwords and cookies then travel unencrypted.
- DATA is the folder that it saves in, which has to be on a disk that lasts. After the first start, set DATA_THERE=1, so that it won't start empty if that disk is missing. Back it up with `out/backup --from FOLDER --to NEW_FOLDER`, and never with cp.
- ADMIN_EMAIL and ADMIN_PASSWORD add an admin. Use an address that's yours, since its mail can reset the password. If no admin can sign in, a new address adds another.
- SMTP is the mail relay's HOST:PORT, and SMTP_LOGIN is user:password@HOST if it needs a login. MAIL_FROM is the sender's address, and SITE_URL is where a mail's links lead.
