# Puzzle Trails

An outdoor puzzle trail, where numbers read from plaques give the next stop's grid number.

- **Setters** enter stops, plaques, private answers and formulas. When a plaque disappears, the app proposes formulas from the clues that remain, and the setter publishes the one that she likes.
- **Seekers** note what they read, and type in their result to unlock the next stop. They can report a missing plaque, and a repair appears on their open page. They need a connection as they walk.

NOTES.md has the rules, and who may see and do what.

## Starting it

    stet run --watch    # serves it at http://127.0.0.1:8081, and prints the mail that it would send
    stet test           # this and the line above need Node 22.15 or later
    stet prove

Create an account, go to Set and choose "Try an example". Publish it, and then mark a plaque as gone.

Anyone can join, with a code that's mailed to them. Staff can invite and disable members. Admins give roles, and can demote or disable each other.

## What's proved, and what's tested

| Proved | Only tested |
|-|-|
| Whatever is called, each published formula comes to exactly its stop's number, from clues at earlier stops whose plaques aren't marked as gone | That marking a plaque marks the right one, that a formula is read and printed faithfully, and that a trail is published only with a formula for every stop after the first |
| Whatever is called, a seeker's count of stops never goes down, only they can change it, and a published trail keeps its stops in order | That a repair, or any other edit, reaches seekers only when it's published |
| An attempt unlocks a stop just when it's judged right and the seeker isn't paused | Judging it against the next stop's number, and when a pause begins |
| The route that's built for a seeker has just as many stops as they've reached, and nothing in it is worked out from an answer or a later stop. It has the next formula as that was published | That no other reply gives those away. Drafts, published courses and notes are private rows, and a test compares a seeker's replies under two sets of secrets |
| Each proposed formula is right, and has no clue's answer written in it | That any are found, and their order. The search may find none, and the setter is then told |
| Only its setter can change a trail, and only a seeker can change their notes or report in their name | Who can see drafts, notes, reports and the list of seekers |

Nothing about the page is proved. Its tests read back what each person sees, and cover stale screens, races, lost replies and restarts. Nothing stops a setter from giving away an answer in her own words or formulas.

## Finding your way

- share/ has formulas and courses, and says when a formula is right. Both the server and the page use it.
- src/ is the server. Start with state.stet, which has the data and its rules, and access.stet. Then publishing.stet and proposals.stet have the repairs, and route.stet has what a seeker is shown.
- site/ is the page, with the setter's screens in site/src/setter and the seeker's in site/src/seeker.

The page uses Stet's look, data table, sortable list, dialogs, tabs, toasts and icons. It leaves out extra/zoomable, since the sketch map has no finer detail to zoom in on, and extra/diff_view, since a formula is one line that's replaced whole. It has no menus or tooltips, so that every action is in plain view on a phone.

## Putting it online
Stet's pages are experimental, and `stet doc KNOWN.pages` lists their known bugs.

For a hosting service, run `stet release --verify --target x86_64-linux-gnu` and then `stet deploy docker`, which adds a Dockerfile and out/backup. Ship everything in out/, and give it these settings. `stet doc DEPLOY BACKUPS` has the rest.
- HOST=0.0.0.0 serves other machines, and PORT is 8080 by default. HOSTS lists the names that people call it by, separated by commas, such as notes.example.com or a router's nas.lan or nas.fritz.box. The server refuses any other, apart from an address or a local name such as localhost.
- STET_BEHIND_PROXY=https says that a proxy in front of it handles TLS. With no proxy, as on a local network, set it to `none`. Passwords and cookies then travel unencrypted.
- DATA is the folder that it saves in, which has to be on a disk that lasts. After the first start, set DATA_THERE=1, so that it won't start empty if that disk is missing. Back it up with `out/backup --from FOLDER --to NEW_FOLDER`, and never with cp.
- ADMIN_EMAIL and ADMIN_PASSWORD add an admin. Use an address that's yours, since its mail can reset the password. If no admin can sign in, a new address adds another.
- SMTP is the mail relay's HOST:PORT, and SMTP_LOGIN is user:password@HOST if it needs a login. MAIL_FROM is the sender's address, and SITE_URL is where a mail's links lead.
