# Catch Them Going Downriver

A progress board for census boats. On the way upriver, a team reports each settlement's counted and absent households, and when the absent should be home, in groups if they come home on different days. The app lays out the return trip, and suggests where to stop again in the spare days and how long to wait. A stop catches the households that are home by its day. A supervisor approves the stops, choosing which group each waits for, and sees the settlements that have no report. The team then records what each second visit found.

If the register is out, a supervisor corrects a settlement's total on the Setup screen, even once it has a report, a stop or a second visit. The difference goes to the absent, and the form shows what they'd become before it's saved.

If the boat starts back late, or is slower or faster than planned, a supervisor gives its position on the Return trip screen, and the timetable runs on from there. Changing the trip's start, speed or turning point redraws the whole timetable from the start, including any days already sailed or waited. So that's allowed only until a stop's day has come or a position has been given.

Reports can be written with no signal. They wait on the device, and are sent when there's a connection. The page itself needs a connection to load, so a team should leave it open. From any screen, the app's name leads back to their board.

    ADMIN_EMAIL=you@example.com ADMIN_PASSWORD=a-long-password stet run --watch

Open http://127.0.0.1:8081, sign in, and add a river or load the samples. Invite teams and supervisors on the People screen. `stet run` prints their mail, and needs Node 22.15 or later. NOTES.md has the rules, and who may do what.

## What's proved
`stet prove` shows these for every input. They take the word of Stet's libraries, such as its store and its sign-in, and say nothing of a call that panics.

**Of every saved river.** These follow from conditions on its type, so no mutation can skip them. They're in src/promises.stet.
- Approved stops run in downstream order, on different days.
- From the turning point or its last position, the boat can reach each stop ahead on its day and still be home within the spare days left. This leaves out days spent waiting since then for a stop that was called off, which the table below covers for an approval, a changed trip and a position.
- There are never more stops than spare days, and the days counted as used are at least as many as the stops whose day has come, whatever positions have been given.
- Each stop catches someone. What it's counted as catching is all of the absent, less those who are expected home later, or nobody knows when.
- A report's groups add up to its absent, and those and the counted to the settlement's total.

**Of every mutation,** including one that's added later. These are in src/state.stet.
- A team changes only its own river. There it can't change the trip or the register, including a total, give a position, or add or move a stop.
- A team drops a stop only before its day, and only if the report then has nobody to find on that day. It records a visit only from the stop's day on, and can correct one but not take it back.
- Nobody, whatever their role, drops a recorded visit, or a stop whose day has come. The exceptions are removing a sample river, and for a stop with no recorded visit, a new position upriver of it.
- Only a supervisor or an admin puts people on a river.
- No line of a river's logbook is changed or removed while the river is there. That the right lines are added is only tested.

**Of particular functions.** Where a row is about a change to a river, it's only tested that the mutation passes the request on and saves the result, except for approving stops, keeping them and changing a settlement.

| What's proved | Where it stops | File |
|-|-|-|
| Every settlement ahead of the boat that could have a stop is offered, with just the groups that have a date and are home by the last spare day. No possible choice of stops and days catches more households than the suggestion, or as many in fewer stops | It starts from where the boat is put, below. When a plan awaits approval is only tested | src/best_plan.stet |
| The stops of any possible plan can be approved, each waiting for any group that's home by its day, and so can the suggestion | For the suggestion, settlements' ids have to differ, which is checked at run time | src/best_plan.stet |
| An approval is taken just when the supervisor's screen was up to date, and its stops are on offer and fit. It makes all of them and no others, each on the first day that it can be with its group home, and changes nothing behind the boat. Keeping the approved stops is taken just when the screen was up to date, and changes no stop | That a team member gets a polite refusal is only tested | src/return_trip.stet, src/stops.stet |
| The dates that the page works out for a proposal are those that get approved, and each stop then catches as many as it did by the groups that the supervisor was sent | Drawing the dates and numbers, and sending the ticked stops and their groups, is only tested. Nothing else about the page is proved | site/src/itinerary.stet, share/basis.stet |
| The boat is put past a settlement only once the timetable, a position or a recorded visit has it there. Since its last position, it has used only the days of its stops and waits | How long it waited for a stop that was called off, and that it never goes back, is only tested | src/stops.stet |
| A changed trip calls off just the stops that no longer fit, and the boat can reach those still to come, after the days that it has waited. It's refused just if it leaves out a settlement, or if, once a stop's day has come or there's a position, it changes the start, speed or turning point, or has fewer spare days than are used. It loses no report or visit | Of two stops that clash, the one further up is kept. How long the boat waited is only tested | src/trip_change.stet |
| A position is refused just if it's too early, is beyond the turning point, sails before tomorrow, or is upriver of a recorded visit. A stop whose day has come stays just if it's at or above the position. One still to come stays just if it fits from there, and the boat can reach it. No stop is moved, and no report or visit is lost | When it's taken, and which stops to come are kept, assume that the server's clock hasn't gone back a day. Exactly how many days stay used, and the warning of what's called off, are only tested | src/position.stet |
| Adding, renaming, moving or removing a settlement loses no report, stop or visit | When those are refused is only tested | src/register.stet |
| Correcting a total changes nothing at another settlement, and keeps the report's counted, note, sender and time, and a visit's count. New households have no date, and fewer come off those with none and then those home latest. A stop keeps its day while anyone is absent. What's saved is what the page works out from the report, stop and visit that the supervisor was sent | Drawing that in the form, the logbook's line, and whether a plan then awaits approval are only tested | share/findings.stet, src/register.stet, src/setup.stet |
| A total is refused just if it's less than those counted, with any visit, if it would make an 11th group, or if it leaves nobody absent once the stop's day has come or its visit is recorded. The river is then unchanged | The name has to be one that's allowed, and the km unchanged. That an up-to-date form gets as far as this is only tested | share/findings.stet, src/register.stet |
| Joining a report's groups moves no household to another date, and leaves up to 10, by date with unknown last. An older report becomes one group, with its date | That more than 10 are taken if they join into 10 is only tested, as is reading an older report from the disk or a device | share/census.stet |
| An entry is saved as it was sent, with its groups joined, and only over the last one that its writer had seen. A report that adds up and has up to 10 groups is taken, unless it's overtaken or the day of a stop there has come | That a withdrawal or a visit is taken is only tested. Ids have to differ here too | src/fieldwork.stet |
| An export can open a saved river or logbook line only as its real caller, who has to be on that river's team, a supervisor or an admin | It doesn't cover a row's key, or a count of rows | src/access.stet, src/main.stet |
| Whatever another river holds, and whether it exists, a team gets the same boards, list of rivers and logbook, and the same refusals of those. A logbook's page has only that river's lines | A new query needs a proof of its own. Replies to mutations, and how a logbook is split into pages, are only tested. How long a reply takes isn't covered | src/privacy.stet, src/logbook.stet |

## What's checked at run time
No two of a river's settlements have the same id. That's checked after every change, and on all the rows when a new release starts.

## What's only tested
`stet test --thorough --scripts` covers:
- The figures, lists and drawings on the screens, and that the day changes at midnight in Manaus.
- The report's form, with its groups and its warning about a stop, and that a waiting entry is in view on a phone.
- That a team's open form follows a corrected total, that a correction overtakes no waiting entry, and a correction and an entry at once.
- That the suggestion matches a search of every stop and day in its households, stops and days, and that none of its stops would catch as many a day sooner.
- That a page left open from before there were groups can still send its entries.
- The outbox, through lost replies, refusals and restarts, and people acting at once.
- That a team with no signal can get back to its board and write a report.
- Invitations, withdrawing them, roles, disabling people, and whose river a supervisor may change.
- Random voyages, in which the trip's dates, speed and turning point change, positions are given, totals are corrected, and settlements are added, moved and removed. After each step, the boat is in time for every stop ahead.
- That positions keep the stops, and use the days, of a model boat that's sailed a day at a time.
- That samples are marked, and change no overall figure once there's a real river.
- That no route tells one river's team of another's reports, stops or second visits.
- That no request in a generated search breaks a rule. The search never gets a join, a new password or the samples to save. Joining is switched off, and scenes cover the other two.
- The largest river, which test/largest_river.py runs through the built server.

## The code
- src/ is the server. Start at river.stet, which has the saved river and its rules, and then state.stet and access.stet.
- share/ has what the page uses too, such as the planner and a proposal's dates.
- site/ is the page, which starts in site/src/app.stet.

The page uses Stet's look, data table, dialogs, menus, toasts and icons. It leaves out extra/sortable, since the river sets the order of the stops, and widgets/tabs, since a river's tabs are links to screens. The river's drawing scrolls, which keeps its names readable, so it doesn't use extra/zoomable. A plain select picks among the few rivers, or a stop's groups, in place of a combobox. The return trip is a timeline, and the logbook a list of sentences, so neither is a data table.

## Putting it online
Stet's pages are experimental.

Back up before you deploy over a release from before there were groups, or before a total could be corrected under a report, since that one may not open the data again.

For a hosting service, run `stet release --verify --target x86_64-linux-gnu` and then `stet deploy docker`, which adds a Dockerfile and out/backup. Ship everything in out/, and give it these settings. `stet doc DEPLOY BACKUPS` has the rest.
- HOST=0.0.0.0 serves other machines, and PORT is 8080 by default. HOSTS lists the names that people call it by, separated by commas, such as notes.example.com or a router's nas.lan or nas.fritz.box. The server refuses any other, apart from an address or a local name such as localhost.
- STET_BEHIND_PROXY=https says that a proxy in front of it handles TLS. With no proxy, as on a local network, set it to `none`. Passwords and cookies then travel unencrypted.
- DATA is the folder that it saves in, which has to be on a disk that lasts. After the first start, set DATA_THERE=1, so that it won't start empty if that disk is missing. Back it up with `out/backup --from FOLDER --to NEW_FOLDER`, and never with cp.
- ADMIN_EMAIL and ADMIN_PASSWORD add an admin. Use an address that's yours, since its mail can reset the password. If no admin can sign in, a new address adds another. Any admin can demote or disable the others.
- SMTP is the mail relay's HOST:PORT, and SMTP_LOGIN is user:password@HOST if it needs a login. MAIL_FROM is the sender's address, and SITE_URL is where a mail's links lead. Invitations and forgotten passwords go by mail, so nobody else can join without these.
