# Notes

## Open questions
- **What does "the most households per stop" mean?** Read as an average, it would always pick one stop and leave the other spare days unused. So the suggestion is the set of stops that catches the most households in all. Of two that catch as many, it's the one with fewer stops, and then the one that uses fewer days.
- **How long is a stop?** The brief doesn't say. Here it takes one spare day, however many households there are, and each day that the boat waits for families takes another.
- **What if the families come home on different days?** A report has one date, by which they should all be home. If nobody knows it, that settlement can't have a stop.
- **What if a team finds more households than the total?** The report is refused until a supervisor has corrected the total, so with no signal it can't be written down. The old report has to be withdrawn first, which can't be done once a stop's day has come, so a total that's found wrong on the second visit stays wrong. The alternative is to let a supervisor correct the total and the report together.
- **Should a supervisor be able to call a stop off on its own day?** Here they can't, since the team may be making it out of signal, and its spare day would be spent twice. So the day is lost even if the team radios that morning that nobody is home.
- **Should a report that arrives late count from when it was written?** Here it counts from when it arrives. So one that says the families will be home later is refused if the stop's day has come meanwhile, and only its writer sees it. The alternative is to trust the device's clock.
- **Should the page open with no signal?** Here it doesn't. If a phone closes the tab, waiting entries are kept, but no more can be written until there's a connection. The alternative is to keep the board on the device, where it would show which houses are empty to whoever has the phone.
- **Should there be a limit on one person's entries?** There's none. Each adds a logbook line for good and saves its whole river, which is about 1 MB at the largest, so a misused account could fill the server.
- **Should the page be in Portuguese?** It's in English, like the brief.

## Rules that always hold
1. Return stops run in downstream order.
2. Return stops fit within the spare days.
3. No stop falls before its families are expected home.
4. A report's counted and absent households add up to the settlement's total.
5. A team can change only its own river's reports.
6. A team sees only its own river, since a report says which houses are empty and until when.
7. Only a supervisor approves stops, gives a position, or changes a river's trip, its settlements or its team.
8. Stops are approved for the dates that the supervisor was shown.
9. A recorded second visit is never lost, unless its river is a sample that's removed.
10. A stop whose day has come stays made, and its spare day is never spent twice. Only a position upriver of it can say that it wasn't made, and never once its visit is recorded.
11. From wherever the boat is, it can reach every approved stop ahead on its day, in downstream order, within the spare days left.

## Who may do what
| | Team | Supervisor | Admin |
|-|-|-|-|
| See a river's board, return trip and logbook | Their own | All | All |
| Report, correct or withdraw a report, and record a second visit | Their own | All, as for a report by radio | All |
| See every river's settlements that have no report | | Yes | Yes |
| Approve stops, and give the boat's position | | Yes | Yes |
| Set up rivers and settlements | | Yes | Yes |
| Invite or disable a team member, and put them on a river | | Yes | Yes |
| Give roles | | | Yes |

Nobody can join without an invitation. An invitation can be withdrawn until it's accepted, which ends its link. A team member is on one river at a time, or on none.

## Other rules
**Reports**
- A settlement has one report, which can be corrected or withdrawn. The logbook keeps the earlier figures and notes.
- A date is shown with its year unless it's this year's. Any return date from 2000 to 2099 is taken, even one that has gone, since a report may arrive late.
- An entry is refused if another for that settlement has come in that its writer hadn't seen. They're shown both, and choose.
- A refused entry stays on its writer's device until they send it again, discard it, or write that settlement's report or visit anew.
- A settlement with no report is marked as passed once one further up has a report, or the boat has started back.

**The return trip**
- Days change at midnight in Manaus.
- The boat passes a settlement on the day that it has sailed that far, plus any spare days that it has used. That timetable runs from the turning point, or from the last position.
- A stop is approved for the first day that it can be, and only at a settlement that has a report and is still ahead of the boat.
- An approval is refused if the trip, the position, the stops, or the households that could be caught or where they live have changed since the supervisor saw them.
- A plan awaits approval when something has changed since the last one, and the suggestion would catch more households than the approved stops.
- If a new report no longer suits an approved stop, that stop is called off, and the others keep their days. From the stop's own day, such a report is refused, and the team records the second visit instead.
- A changed trip calls off the stops that no longer fit, including any that the boat can't now reach in time after the days that it has waited. Of two that now clash, the one further up is kept.
- Once a stop's day has come or a position has been given, the trip's start, speed and turning point can't be changed. Its names can, and so can its spare days, but not to fewer than are used. Until then, a changed trip redraws the timetable from the start.
- Days that the boat has spent waiting stay used if the stop is called off. Only a redrawn timetable, or a position further up, can alter them.
- A second visit can be recorded from the stop's day on, and counts at most the households that were absent.

**The boat's position**
- From the day that the boat is due to start back, a supervisor can give the km where it's moored tonight, from 0 to the turning point, the day that it sails on, which is tomorrow or later, and its speed from there.
- The timetable runs on from that km and day. Settlements above that km are behind the boat. Lost days move the arrival, and use no spare day.
- At or above that km, a stop whose day has come stays, recorded or not. Its spare day stays used, as do the days that the timetable had the boat waiting there, up to and including today.
- Below that km, such a stop is called off, and its day and any waiting are spare again. If it has a recorded visit, the position is refused, naming the settlement.
- A stop still to come is called off if the boat is past it, or if it no longer fits. The others keep their dates.
- A later position replaces the last from there on, and may be further up.

**Setting up**
- A river has up to 500 settlements and 60 spare days. No settlement is beyond where the boat turns back, and no two have both the same name and the same km.
- While a settlement has a report, it can't be removed or given another total. While it has a stop, it can't be moved. If the boat has waited there for a stop that was called off, it can't be moved or removed.
- A river can be removed only if it's a sample or has no settlements. The samples can be loaded only while there are no rivers.
- A sample is marked as one wherever it's listed, and on its own screens. Removing it deletes its reports and visits, and the page says so first.
- Once there's a real river, even one with no settlements, samples are left out of the overall totals, the count of trips that await approval, and the list of settlements with no report.
- Someone who is disabled comes off their river, and can't be put on one. Nobody changes their own river, and a supervisor changes only a team member's.
