# Catch Them Going Downriver

This is a progress board for census boats. On the way upriver, a team reports how many households it counted at each settlement, how many were absent, and when those should be home. The app lays out the return trip, and suggests where to stop again so as to catch the most households in the boat's spare days. A supervisor approves the stops, and the team records what each second visit found.

## Trying it
You need Stet, and Node 22.15 or later. Start the server from this folder:

    ADMIN_EMAIL=you@example.com ADMIN_PASSWORD=a-long-password stet run --watch

1. Once it prints "Open http://127.0.0.1:8081", open that address, and sign in with that email and password.
2. Press **Load sample rivers**, which is offered while there are no rivers. Three made-up rivers appear, and the page says "2 return trips await approval."
3. On the Rio Purus, press **Review 4 suggested stops**. Its boat starts back in two days, with 5 days to spare. The plan says "32 of the 54 still absent, in 4 stops", which take 4 days of stopping and 1 of waiting. These are the stops:

   | Stop | Days from today | What it says |
   |-|-|-|
   | Foz do Tapauá | 3 | Catches 9 of 9. Wait here 1 day first. |
   | Bela Rosa | 5 | Catches 3 of 3 |
   | Jatuarana | 6 | Catches 12 of 12 |
   | Arumã | 10 | Catches 8 of 11 |

4. Press **Approve these stops**. The plan's heading changes from "Suggested stops" to "Approved stops", and the **Logbook** lists the four with their dates.

Ctrl-C stops the server. It keeps what you did in the folder data/, so remove that to start afresh.

## Running a census
1. A supervisor adds a river, and lists its settlements on its Setup screen. They invite its team on the People screen. `stet run` prints the invitations in place of mailing them.
2. The team reports from the river's Board, and splits the absent into groups if they come home on different days. A report that's written with no signal waits on the device, and is sent when there's a connection. From any screen, the app's name leads back to the board.
3. The No report screen shows a supervisor the settlements that nobody has reported on. If a settlement's total is wrong, they correct it on the Setup screen, even once it has a report, a stop or a second visit.
4. On the Return trip screen, a supervisor approves the suggested stops, or chooses others and the group that each waits for.
5. If the boat starts back late, or is slower or faster than planned, a supervisor gives its position on the same screen, and the timetable runs on from there.
6. At each stop, the team records how many of the absent it found. The Logbook keeps every entry and decision.

Nobody can join without an invitation. A team member is on one river at a time, or on none.

| Who may | Team | Supervisor | Admin |
|-|-|-|-|
| See a river's board, return trip and logbook | Their own | All | All |
| Report, correct or withdraw a report, and record a second visit | Their own | All, as for a report by radio | All |
| See every river's settlements that have no report | | Yes | Yes |
| Approve stops, and give the boat's position | | Yes | Yes |
| Set up rivers and settlements, and correct a total | | Yes | Yes |
| Invite or disable a team member, and put them on a river | | Yes | Yes |
| Give roles | | | Yes |

NOTES.md has the finer rules.

## Limits
**Supervisors: a boat with no signal can't hear of changed stops.** Its team follows the plan that it last saw. A visit to a stop that you've called off is refused, and a stop that you've moved counts as made on its new day, even if the boat wasn't there. So reach the team, as by radio, before you change the stops ahead of it.

**With no signal**
- The page needs a connection to load, and keeps no board on the device, so a team should leave it open. If a phone closes the tab, waiting entries are kept, but no more can be written until there's a connection.
- Signing out with no signal stops the team's work until there is one.
- If a report's reply is lost, someone corrects it, and the boat has no signal for over a day, its writer is told that it wasn't saved.

**The return trip**
- The app takes the boat to be where the timetable puts it. A stop that was called off counts as a wait there until the day that it was called off, even if the boat didn't wait.
- A boat that started early can be charged for days that it never waited.
- A position that confirms the timetable uses no spare day. So if the stop that the boat is waiting for is called off later that same day, a stop further down can be approved a day too soon. Giving the position again puts that right.
- Withdrawing a report or changing the trip can call off stops without naming them.
- At one km, the settlement whose first group is home sooner goes first, and a supervisor can't choose the other order. That order can sometimes catch more, as when the first settlement has a large group that's home after everyone at the second.

**Reports and totals**
- A report's figures are from the way up, and a second visit adds to them. The app can't tell whether a household is in both. It asks before a correction raises the counted after a visit has found anyone, and counts them twice if the team goes on by mistake. It doesn't ask if the report is raised first and the visit recorded afterward.
- Lowering a total takes households off the absent, and putting it back up doesn't bring their dates back.

**The app as a whole**
- A river has up to 500 settlements and 60 spare days. A report has up to 10 groups, once those with the same date are joined.
- The page is in English, and days change at midnight in Manaus.
- The No report screen's search doesn't find the statuses that it shows.
- A team member who's made a supervisor stays listed on that river.

## What's proved
The brief's rules are proved: stops run downstream and fit the spare days, nobody is counted as caught before they're expected home, reports add up, and a team changes only its own river. It's also proved that no plan catches more households than the suggestion, given the order of stops at one km. The screens, and sending entries over a poor signal, are only tested.

`stet prove --thorough` shows what follows for every input. The proofs take the word of Stet's libraries, such as its store and its sign-in, and say nothing of a call that panics.

### Of every saved river
These follow from conditions on its type, in src/river.stet, so no change can skip them. See src/promises.stet too.
- Approved stops run in downstream order, on different days.
- From the turning point, or its last position that didn't just confirm the timetable, the boat can reach each stop ahead on its day, and still be home within the spare days left. This doesn't count days spent waiting for a stop that was then called off. Approving stops, changing the trip and giving a position, below, do count them.
- There are never more stops than spare days. Each stop whose day has come counts as a day used, whatever positions have been given.
- Each stop catches someone. It's counted as catching just the absent who are expected home by its day.
- A report's groups add up to its absent, and its absent and counted add up to the settlement's total.

### Of every change that the server saves
These hold even for a feature that's added later. They're in src/state.stet.
- A team changes only its own river. There it can't change the trip, the settlements or their totals, give a position, or add or move a stop.
- A team drops a stop only before its day, and only if the report then has nobody to find on that day. It records a visit only from the stop's day on, and can correct one but not take it back.
- Nobody drops a recorded visit, or a stop whose day has come, except by removing a sample river. If the stop has no recorded visit, a new position upriver of it can drop it too.
- Only a supervisor or an admin puts people on a river.
- No line of a river's logbook is changed or removed while the river is there.

### Of each feature
These share three gaps.
- **Most are proved of the function that works the change out.** That the server hands it the request and saves its answer is only tested, unless a line says "what's saved".
- **The page is only tested,** apart from how it works out a proposal's dates and a corrected total. So a form could refuse what the server would take.
- **The boat is where the timetable puts it,** as Limits says above. Counting the days that it waited for a stop that was called off is only tested.

**The suggestion** (src/best_plan.stet, src/boat.stet)
- Every settlement ahead of the boat that could have a stop is offered, with just the groups that are expected home by the last spare day.
- The settlements ahead are taken downstream, and at one km by when their first group is home. How a tie goes is only tested.
- No possible choice of stops and days in that order catches more households than the suggestion, or as many in fewer stops.
- The suggestion can be approved. So can the stops of any other possible plan in that order, each waiting for any group that's home by its day.

**Approving stops** (src/return_trip.stet, src/approval.stet, share/basis.stet, site/src/itinerary.stet)
- An approval is taken just when the supervisor's screen was up to date, and its stops are on offer and fit.
- It makes all of those stops and no others, each on the first day that the boat can be there with its group home. It changes nothing behind the boat, and loses no report or visit.
- What's saved has the dates that the page worked out, and each stop catches as many as the figures sent to the supervisor said.
- Keeping the approved stops is taken just when the screen was up to date, and what's saved has the same stops.

**Where the boat is** (src/boat.stet, src/position.stet, src/refit.stet)
- The boat is put past a settlement only once the timetable, a position or a recorded visit has it there. Since its last position, only its stops and waits have used spare days.
- A position is refused just if it's too early, is beyond the turning point, sails before tomorrow, or is upriver of a recorded visit.
- A position that's taken to confirm the timetable changes no stop, and nothing that the timetable's dates are worked out from. Which positions confirm it is only tested.
- After a position, a stop whose day has come stays just if the boat got that far. Unless it confirms the timetable, one still to come stays just if it fits the new one, and the boat can then reach it. No stop is moved, and no report or visit is lost.
- What's refused, and which stops stay, assume that the server's clock hasn't gone back a day. Exactly how many days stay used after a position is only tested.

**Changing the trip** (src/trip_change.stet, src/refit.stet)
- It calls off just the stops that no longer fit, keeping the one further up if two clash. The boat can reach those still to come, and no report or visit is lost.
- It's refused if the boat would turn back short of a settlement. Once a stop's day has come or a position has been given, it's also refused if it changes the start, speed or turning point, or has fewer spare days than are used. Any other change is taken.

**Settlements and their totals** (src/register.stet, share/findings.stet, src/setup.stet)
- Adding, renaming, moving or removing a settlement loses no report, stop or visit. When those are refused is only tested.
- Correcting a total changes nothing at another settlement. It keeps the report's counted, note, sender and time, and a visit's count.
- Added households have no date. Removed ones come first from those with no date, and then from those home latest. A stop keeps its day while anyone is absent.
- What's saved for that settlement's absent and stop follows from the new total, and from the report, stop and visit that the supervisor was sent.
- Where there's a report, a new total is refused just if it's less than those counted, including at a visit, if it would make an 11th group, or if it leaves nobody absent once the stop's day has come. A refusal changes nothing. A form that's out of date, a new km or a duplicate name can be refused too.

**A team's entries** (src/fieldwork.stet, share/census.stet)
- An entry is kept as it was sent, with its groups joined. It replaces only the entry that the page says its writer last saw.
- A report that adds up and has up to 10 groups is taken, unless another entry has overtaken it, or the day of a stop there has come. That a withdrawal or a visit is taken is only tested, and so is a report whose groups only come to 10 once they're joined.
- Joining groups moves no household to another date, and leaves up to 10, by date with unknown last.
- A report from before there were groups becomes one group, with its date. Reading it from the disk or a device is only tested.

**Who sees what** (src/access.stet, src/main.stet, src/privacy.stet, src/logbook.stet)
- A call can open a saved river or logbook line only if its caller is on that river's team, a supervisor or an admin. This doesn't cover their ids, or how many there are.
- A team gets the same boards, list of rivers and logbook, or the same refusal, whatever another river holds and whether or not it exists. A logbook's page has only that river's lines.
- Replies to a change are only tested, and how long a reply takes isn't covered. A new query needs a proof of its own.

## What's checked at run time
No two of a river's settlements have the same id. That's checked after every change, and on all the rows when a new release starts. The proofs that the suggestion can be approved, and that a report is taken, rely on it.

## What's only tested
`stet test --thorough --scripts` runs these tests. Most are scenes, which run the real page against the real server on a simulated network and clock.

**The screens**
- Scenes read back the figures, lists and drawings, and follow the example above. The day changes at midnight in Manaus.
- The report's form takes groups, and warns of what a report would do to a stop. A correction that raises the counted after a visit asks first, with the right figure.
- A settlement's open dialog keeps a way out and accounts for its typing, whatever happens to the settlement. It follows a corrected total, and replaces no entry that its writer hadn't seen.
- The logbook gets the right lines and pages.
- Samples are marked, and change no overall figure once there's a real river.

**A poor signal**
- Entries get through lost replies, refusals and restarts, and a waiting one is in view on a phone.
- A team with no signal can get back to its board and write a report. A waiting entry holds up no screen, however the signal failed, and a corrected total doesn't overtake it.
- A page left open from before there were groups can still send its entries.

**The return trip**
- The suggestion matches a search of every stop and day in its households, stops and days, and none of its stops would catch as many a day sooner.
- The order of the list changes no plan, except in a tie, and stops at one km are shown in their order.
- A plan awaits approval when it should, and a supervisor is warned of what a position calls off.
- Positions keep the stops, and use the days, of a model boat that's sailed a day at a time. One that's on time changes no date and no spare day.
- In random voyages, the trip's dates, speed and turning point change, positions are given, totals are corrected, and settlements are added, moved and removed. After each step, the boat is in time for every stop ahead. It's never put back upriver, except by a changed trip or a position.

**People and the server**
- Scenes invite people, withdraw invitations, give roles, disable people and change their rivers. Asking to join is refused.
- In some scenes people act at once, as when a total is corrected just as an entry arrives.
- No route tells one river's team of another's reports, stops or second visits.
- No request in a generated search breaks a rule. The search never gets a new password or the samples to save, so scenes cover those.
- test/largest_river.py runs the largest river through the built server.

## The code
- src/ is the server. Start at river.stet, which has the saved river and its rules, and then read state.stet and access.stet.
- share/ has what the page uses too, such as the planner and a proposal's dates.
- site/ is the page, which starts in site/src/app.stet.

AGENTS.md says what to know before you change any of it.

The page uses Stet's look, data table, dialogs, menus, toasts and icons. It leaves out extra/sortable, since the river sets the order of the stops, and widgets/tabs, since a river's tabs are links to screens. The river's drawing scrolls, which keeps its names readable, so it doesn't use extra/zoomable. A plain select picks among the few rivers, or a stop's groups, in place of a combobox. The return trip is a timeline, and the logbook a list of sentences, so neither is a data table.

## Putting it online
Stet's pages are experimental.

Back up before you deploy over an earlier release, since that one may not open the data again.

For a hosting service, run `stet release --verify --target x86_64-linux-gnu` and then `stet deploy docker`, which adds a Dockerfile and out/backup. Ship everything in out/, and give it these settings. `stet doc DEPLOY BACKUPS` has the rest.
- HOST=0.0.0.0 serves other machines, and PORT is 8080 by default. HOSTS lists the names that people call it by, separated by commas, such as notes.example.com or a router's nas.lan or nas.fritz.box. The server refuses any other, apart from an address or a local name such as localhost.
- STET_BEHIND_PROXY=https says that a proxy in front of it handles TLS. With no proxy, as on a local network, set it to `none`. Passwords and cookies then travel unencrypted.
- DATA is the folder that it saves in, which has to be on a disk that lasts. After the first start, set DATA_THERE=1, so that it won't start empty if that disk is missing. Back it up with `out/backup --from FOLDER --to NEW_FOLDER`, and never with cp.
- ADMIN_EMAIL and ADMIN_PASSWORD add an admin. Use an address that's yours, since its mail can reset the password. If no admin can sign in, a new address adds another. Any admin can demote or disable the others.
- SMTP is the mail relay's HOST:PORT, and SMTP_LOGIN is user:password@HOST if it needs a login. MAIL_FROM is the sender's address, and SITE_URL is where a mail's links lead. Invitations and forgotten passwords go by mail, so nobody else can join without these.
