# Catch Them Going Downriver

A progress board for census boats. On the way upriver, a team reports each settlement's counted and absent households, and when the absent should be home. The app lays out the return trip and suggests where to stop again in the spare days. A supervisor approves the stops, and sees the settlements that have no report. The team then records what each second visit found.

Reports can be written with no signal. They wait on the device, and are sent when there's a connection. The page itself needs a connection to load, so a team should leave it open.

    ADMIN_EMAIL=you@example.com ADMIN_PASSWORD=a-long-password stet run --watch

Open http://127.0.0.1:8081, sign in, and add a river or load the samples. Invite teams and supervisors on the People screen. `stet run` prints their mail, and needs Node 22.15 or later. NOTES.md has the rules, and who may do what.

## What's proved
`stet prove` shows these for every input. They're about the server, and nothing about the page is proved.

| Rule | Where |
|-|-|
| Approved stops run in downstream order, on different days | src/promises.stet |
| At the trip's speed, the boat can reach each stop on its day and still be home within the spare days | src/promises.stet |
| Each stop is where someone was reported absent, and isn't before they're expected home | src/promises.stet |
| A report's counted and absent households add up to the settlement's total | src/promises.stet |
| A team changes only its own river. There it can't change the trip or the register, or add or move a stop | src/state.stet |
| Only a supervisor or an admin puts people on a river, and no line of a river's logbook is changed or removed while the river is there | src/state.stet |
| A saved river or logbook line opens only for that river's team, a supervisor or an admin. That each query asks as its real caller is only tested | src/access.stet |
| Approving makes no stop that wasn't asked for, or on a day that has gone. That it makes all those that were asked for is only tested | src/stops.stet |
| Of the settlements that the planner is given, no choice of stops that fits catches more households than its suggestion, or as many in fewer stops. Finding those settlements, and where the boat is, is only tested | share/planner_proof.stet |

The first four are conditions on the saved river's type, so no mutation can skip them.

## What's only tested
`stet test --thorough --scripts` covers the figures, lists and drawings on the screens, the outbox through lost replies and restarts, people acting at once, random voyages, and that one river's team learns nothing of another's reports. test/largest_river.py runs the largest river through the built server.

## The code
- src/ is the server. Start at river.stet, which has the saved river and its rules, and then state.stet and access.stet.
- share/ has what the page uses too, such as the planner.
- site/ is the page, which starts in site/src/app.stet.

The page uses Stet's look, data table, dialogs, menus, toasts and icons. It leaves out extra/sortable, since the river sets the order of the stops, and widgets/tabs, since a river's tabs are links to screens. The river's drawing scrolls, which keeps its names readable, so it doesn't use extra/zoomable. A plain select picks among the few rivers, in place of a combobox. The return trip is a timeline, and the logbook a list of sentences, so neither is a data table.

## Putting it online
Stet's pages are experimental.

For a hosting service, run `stet release --verify --target x86_64-linux-gnu` and then `stet deploy docker`, which adds a Dockerfile and out/backup. Ship everything in out/, and give it these settings. `stet doc DEPLOY BACKUPS` has the rest.
- HOST=0.0.0.0 serves other machines, and PORT is 8080 by default. HOSTS lists the names that people call it by, separated by commas, such as notes.example.com or a router's nas.lan or nas.fritz.box. The server refuses any other, apart from an address or a local name such as localhost.
- STET_BEHIND_PROXY=https says that a proxy in front of it handles TLS. With no proxy, as on a local network, set it to `none`. Passwords and cookies then travel unencrypted.
- DATA is the folder that it saves in, which has to be on a disk that lasts. After the first start, set DATA_THERE=1, so that it won't start empty if that disk is missing. Back it up with `out/backup --from FOLDER --to NEW_FOLDER`, and never with cp.
- ADMIN_EMAIL and ADMIN_PASSWORD add an admin. Use an address that's yours, since its mail can reset the password. If no admin can sign in, a new address adds another. Any admin can demote or disable the others.
- SMTP is the mail relay's HOST:PORT, and SMTP_LOGIN is user:password@HOST if it needs a login. MAIL_FROM is the sender's address, and SITE_URL is where a mail's links lead. Invitations and forgotten passwords go by mail, so nobody else can join without these.
