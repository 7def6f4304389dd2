# Puzzle Trails

An outdoor puzzle trail, where numbers read from plaques give the next stop's grid number.

- **Setters** enter stops, plaques, private answers and formulas. When a plaque disappears, the app proposes formulas from the clues that remain, and the setter publishes the one that she likes. A stop with no repair yet doesn't hold up the others. She can also close a stop, reopen it or add new ones while people are walking. On a trail's cover she can turn on digit sums, which let seekers catch a misreading on the spot.
- **Seekers** note what they read, and type in their result to unlock the next stop. They can report a missing plaque, and a repair appears on their open page, as does a warning if a clue that they noted has changed. If the route changes they're told, and they're sent back for a stop that they missed only if a formula needs its clue.

NOTES.md has the rules, and who may see and do what.

## Starting it

    stet run --watch    # serves it at http://127.0.0.1:8081, and prints the mail that it would send
    stet test           # this and the line above need Node 22.15 or later
    stet prove

Create an account, go to Set and choose "Try an example". Publish it, and then mark a plaque as gone or close a stop.

Anyone can join, with a code that's mailed to them. Staff can invite and disable members. Admins give roles, and can demote or disable each other.

## Limits
- A grid number has six figures: three east and then three north, in steps of 100 m. So 412 377 is the number 412377.
- A lost plaque or a closed stop withdraws its formulas at once. Their seekers are told that a repair is coming.
- Seekers may deduce an answer from formulas that they've seen, such as one with a single clue, or a formula and its repair. A setter's own words aren't checked.
- Digit sums make that deducing easier, and 54 can only be 999,999. An answer from 0 to 9 gets no sum, since that would be the answer itself, so the lack of one shows that it has a single digit.
- A formula is refused if any number in it is an answer, even an innocent 3. That's only checked as it's saved.
- Notes need a signal. One that can't be saved for 30 seconds is quoted back, and has to be typed again.
- Published stops can't be removed or reordered, and the first and last can't be closed. A stop that she rewrites is still the same stop, and those who had reached it are shown the new place. To send people somewhere else, she closes it and adds another.
- Anyone with an account may set a trail. Staff can't close one, and calls and accounts aren't capped.

## What's proved, and what's tested

The numbers are those of the rules in NOTES.md.

| Rule | Proved | Where the proof stops |
|-|-|-|
| 1 | Whatever is called, each published formula comes to exactly its stop's number, from clues at earlier, open stops whose plaques aren't marked as gone. It uses at least one clue, and none of its constants is that number. A trail is first published only with a formula for every stop after the first | Reading and printing a formula are only tested |
| 1 | Marking a plaque as gone marks that one alone, in the draft and for seekers. The published formulas that use its clues are withdrawn, and the others stay as they were | It's only tested that she can mark one, and that it stays marked through her later edits |
| 1 | Closing a stop closes that one alone, in the draft and for seekers. Its own formula and those that use its clues are withdrawn, and the others stay as they were. After a closing or a publishing, the cover counts the open stops | It's only tested that she can close one, and that it stays closed through her later edits |
| 1 | Whatever is called, each letter belongs to one clue alone, in a draft and in a published course. The count of letters that have been handed out never goes down | That a clue keeps its letter, and that a removed clue's isn't taken over, is only tested |
| 2, 3 | A seeker is sent just the stops that they've reached, and the next formula as it was published. Their trail, their lists of trails, and the reply or refusal to a start, a note, a report or a wrong number are the same whatever the answers, the drafts, the stops that they haven't reached, and the other formulas and repair messages are, so long as they're headed for the same stop, and any digit sums that are due to them are the same | A seeker is sent their heading: the next stop's place in the order of publishing, whether it's behind them or has changed, and how many stops are left. So being sent back tells them that a formula needs a missed stop. The proof also lets a reply depend on how often the answer to a clue that they can see has changed. It's only tested that they aren't sent that count. Any other reply is only tested, by playing scenes under two sets of secrets. Nothing checks how long a reply takes |
| 4 | A walk begins at the first stop, and moves on just when its seeker sends the next stop's published number, from a screen that showed the way to that stop, and outside a pause. That stop is the one that they gain. A number from any other screen changes nothing. The fifth miss in a row begins a pause of five minutes. No other code saves a walk | Reading the digits that were typed is only tested |
| 4, 11 | A seeker's next stop is the one that NOTES.md gives. It's open, and they haven't reached it. Each clue in the formula that they're shown is on a plaque that's still there, at an open stop that they've reached | Their total, the notice that they're going back, the count of finishers, and what the setter is told of who would go back are only tested |
| 5 | Whatever is called, a walk keeps the stops that it has, and only its seeker can change it or their notes. No change to a published trail alters which stops a walk has reached, or undoes a finish | That a publishing keeps the published stops in order, with the same first and last, is checked on every call. It's only tested that her edits never fail that check |
| 6 | Only publishing, marking a plaque as gone and closing a stop can change what seekers walk. Publishing gives them the stops and the right formulas of the draft that she saw. It isn't refused if the only stops without one are the first and those that are closed or already waiting, unless a seeker would lose their formula | Which repair a seeker is told of is only tested. So is what a discard restores, and that the other mutations in publishing.stet don't call `publish` |
| 2, 7 | Only its setter can change a trail, or get its draft, proposals, reports or list of seekers from the queries for those. Only a seeker can change their notes, or report in their name. A draft or a note is saved as its author's private row | That no other reply gives those away is only tested, though the compiler limits which functions can open a private row |
| 8 | No edit saves a new formula that has an answer written in it, or that gives its stop's number with every clue as 0. The check refuses no other right formula. Publishing keeps the answers that each waiting stop's formula used, and drops them with its repair | The proof is on `save_draft`, which every edit calls, though nothing makes new code call it. Copying the example doesn't. It's only tested that a formula that she already has stays valid, and that formulas are recorded as they're withdrawn |
| 9 | After a publishing, every open stop but the first has a right formula, unless it was already open and waiting for one. No seeker who was shown a formula is told to wait. A stop that goes on waiting keeps its formula in her draft, and the one that was withdrawn | Which stop a refusal names is only tested |
| 10 | A clue's count of changes goes up just when a publishing changes its answer. Given those counts, a seeker's warnings are the same whatever the answers are | It's only tested that a note is stale just when the count has gone up since it was made, whatever its number |
| 2, 12 | With the setting on, each clue that a seeker is sent has the sum of its published answer's digits, unless its plaque has gone, its stop is closed or its answer has one digit. Those have none. No clue's sum is its own answer | That the page puts each sum beside its clue is only tested |
| 13 | With the setting off, no clue has a sum, and the replies listed for rules 2 and 3 are the same whatever the answers are. With it on, they tell no more of an answer than its sum, or that it has one digit | The limits for rules 2 and 3 apply |
| 14 | Changing a cover changes no walk, note, draft or published course, and no other trail. A walk holds its seeker's stops and tries | It's only tested that she can change the setting, that it starts off, and that it lasts through her other changes |
| Proposals | There are at most three. Each is right, keeps rule 8, and has no constant over half of the stop's number. There's at least one if a single clue can make such a formula, as in A × 218 + 1011, with one of its 40 largest multipliers | Finding those with several clues, what they keep of the broken formula, their order, and that their text can be saved are only tested. The search may find none, and the setter is then told |

**Checked at run time, and not proved:** no two of a draft's stops or plaques share an id, a plaque that's gone from the draft is gone for seekers too, a stop that's closed in the draft is closed for them, and the first and last stops are open. A change that breaks one of those isn't saved. The proofs go by ids, so they rely on the first.

The proofs take the store's and the sign-in's libraries on trust, and say nothing of a call that panics. Rows that an earlier release saved are checked as the server starts, for their formulas, letters, ids, lost plaques and closed stops.

Nothing about the page is proved. Its tests read back what each person sees, and cover stale screens, races, lost replies, reloads and restarts. src/model.tests plays generated losses, repairs, diversions, discards, digit sums, notes and guesses against a plain model.

## Finding your way

- share/ has formulas and courses, and says when a formula is right and when it can be saved. Both the server and the page use it.
- src/ is the server. Start with state.stet, which has the data and its rules, and access.stet. Then publishing.stet, withdrawal.stet and proposals.stet have the repairs, wayfinding.stet says where a seeker goes next, impact.stet says what a publishing would do to those underway, route.stet has what a seeker is shown, digit_sums.stet adds up an answer's digits, and secrecy.stet proves what they aren't. The longer lemmas are in src/proofs.
- site/ is the page, with the setter's screens in site/src/setter and the seeker's in site/src/seeker.

The page uses Stet's look, data table, sortable list, dialogs, tabs, toasts and icons. It leaves out extra/zoomable, since the sketch map has no finer detail to zoom in on, and extra/diff_view, since a formula is one line that's replaced whole. It has no menus or tooltips, so that every action is in plain view on a phone.

## Putting it online
Stet's pages are experimental, and `stet doc KNOWN.pages` lists their known bugs.

For a hosting service, run `stet release --verify --target x86_64-linux-gnu` and then `stet deploy docker`, which adds a Dockerfile and out/backup. Ship everything in out/, and give it these settings. `stet doc DEPLOY BACKUPS` has the rest.
- HOST=0.0.0.0 serves other machines, and PORT is 8080 by default. HOSTS lists the names that people call it by, separated by commas, such as notes.example.com or a router's nas.lan or nas.fritz.box. The server refuses any other, apart from an address or a local name such as localhost.
- STET_BEHIND_PROXY=https says that a proxy in front of it handles TLS. With no proxy, as on a local network, set it to `none`. Passwords and cookies then travel unencrypted.
- DATA is the folder that it saves in, which has to be on a disk that lasts. After the first start, set DATA_THERE=1, so that it won't start empty if that disk is missing. Back it up with `out/backup --from FOLDER --to NEW_FOLDER`, and never with cp.
- ADMIN_EMAIL and ADMIN_PASSWORD add an admin. Use an address that's yours, since its mail can reset the password. If no admin can sign in, a new address adds another.
- SMTP is the mail relay's HOST:PORT, and SMTP_LOGIN is user:password@HOST if it needs a login. MAIL_FROM is the sender's address, and SITE_URL is where a mail's links lead.
