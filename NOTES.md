# Notes

## Open questions
- **Should a position that confirms the timetable use up that day's wait?** Say that the boat is confirmed at Cajual on March 12, waiting for its stop on the 13th, and the stop is called off that same evening. The position changed no spare day, so the timetable has the boat sail on during the 12th, as it would with no position, and a stop further down can be approved a day too soon. Giving the position again puts that right. The alternative is to count the 12th as used once it's confirmed.
- **Does a position that sails sooner than the last one confirm the timetable?** Say that on a stop's day a supervisor gives its km, sailing in three days, and then again, sailing tomorrow. Here the second replaces the first, or that slip could never be put right. The alternative is to take it as confirming, since it's at today's stop.

## Rules that always hold
1. Return stops run in downstream order.
2. Return stops fit within the spare days.
3. No household is counted as caught by a stop that falls before it's expected home, or if nobody knows when that is. Every stop catches someone.
4. A report's groups add up to its absent, and those and the counted to the settlement's total.
5. A team can change only its own river's reports.
6. A team sees only its own river, since a report says which houses are empty and until when.
7. Only a supervisor approves stops, gives a position, or changes a river's trip, its settlements, their totals or its team.
8. Stops are approved for the dates and numbers that the supervisor was shown.
9. A recorded second visit is never lost, unless its river is a sample that's removed.
10. A stop whose day has come stays made, and its spare day is never spent twice. Only a position upriver of it can say that it wasn't made, and never once its visit is recorded.
11. From wherever the boat is, it can reach every approved stop ahead on its day, in downstream order, within the spare days left.
12. No possible choice of stops and days catches more households than the suggestion, with settlements at one km taken in the order below.
13. Correcting a total changes nobody who was counted, on the way up or at a second visit, and nothing at another settlement.
14. With no signal, a team can always get back to its board and write a report, whatever is waiting or open.
15. A position that confirms the timetable changes no stop and no date.
16. An entry that its writer hadn't seen is never replaced without their choosing.

## Who may do what
| | Team | Supervisor | Admin |
|-|-|-|-|
| See a river's board, return trip and logbook | Their own | All | All |
| Report, correct or withdraw a report, and record a second visit | Their own | All, as for a report by radio | All |
| See every river's settlements that have no report | | Yes | Yes |
| Approve stops, and give the boat's position | | Yes | Yes |
| Set up rivers and settlements, and correct a total | | Yes | Yes |
| Invite or disable a team member, and put them on a river | | Yes | Yes |
| Give roles | | | Yes |

Nobody can join without an invitation. An invitation can be withdrawn until it's accepted, which ends its link. A team member is on one river at a time, or on none.

## Other rules
**Reports**
- A settlement has one report, which can be corrected or withdrawn. The logbook keeps the earlier figures and notes.
- A report splits its absent into groups. Each has at least one household, and the date that they're expected home, or none if nobody knows. With nobody absent there are no groups, so no date is kept.
- Groups with the same date, or with none, are joined, and a report can have up to 10 after that. They're shown by date, unknown last.
- The form asks for one date until the team splits the absent, and then says whether the groups add up as they're typed, even with no signal.
- A report's figures are from the way up, and a second visit adds to them. Once a visit has found anyone, even one that's still waiting, the report's form says so, and refuses fewer absent than were found. A correction that raises the counted asks first, giving what the board would then count. So does sending a refused one again.
- A report from before there were groups, whether saved or waiting on a device, is one group.
- If a team finds more households than the total, its report or second visit is refused until a supervisor has corrected that. It can then be sent again, from the form that's still open.
- An entry counts from when it arrives, and not from when it was written. If it's refused, only its writer sees it.
- There's no limit on how many entries a person sends.
- A date is shown with its year unless it's this year's. Any return date from 2000 to 2099 is taken, even one that has gone, since a report may arrive late.
- An entry is refused if another for that settlement has come in that its writer hadn't seen. They're shown both, and choose.
- Whatever changes while a settlement's dialog is open, it keeps its Cancel, and goes by the settlement as it now is. If the stop is called off or put off, a visit's form says so, quotes the count that was typed, and offers the report. If the settlement is removed, the dialog closes and a notice quotes the typing.
- A refused entry stays on its writer's device until they send it again, discard it, or write that settlement's report or visit anew.
- A settlement with no report is marked as passed once one further up has a report, or the boat has started back.

**The return trip**
- Days change at midnight in Manaus.
- A stop catches the households expected home by its day, and has to catch at least one. It shows that, as in "7 of 9", and the plan's total counts only those.
- A settlement has one stop at most, which takes one spare day, however many households there are. Each day that the boat waits for families takes another.
- The suggestion chooses where to stop and how long to wait, to catch the most households in all. Of two plans that catch as many, it's the one with fewer stops, and then the one that uses fewer days. Each stop is on the first day that catches as many.
- At one km, new stops go first to the settlement whose first group is home sooner. A tie goes to the one that was listed there first. Approved stops keep their days, whatever that order becomes, and the return trip has them by their days.
- A settlement with no stop stays ahead of the boat for as long as the boat is at its km, so it can have one after a stop that's made there.
- The boat passes a settlement on the day that it has sailed that far, plus any spare days that it has used. That timetable runs from the turning point, or from the last position that didn't just confirm it.
- A supervisor chooses which group a stop waits for, starting with the earliest. A group with no date, or home too late for the spare days, isn't offered.
- Changing one stop keeps what the others wait for. An approved stop keeps only its day, so it waits for the last group that it catches, as a suggested one does. If a report takes a chosen group away, the stop waits for the one before, or else for the earliest.
- A stop is approved for the first day that it can be with its group home, and only at a settlement that has a report and is still ahead of the boat.
- An approval is refused if the trip, the position, the stops, or a group that could be caught has changed since the supervisor saw them. So it is if that group's settlement has moved, or has another number absent.
- A plan awaits approval when something has changed since the last one, and the suggestion catches more households than the approved stops do on their days, or as many in fewer spare days. The team is told that it does, and not what changed.
- A supervisor can turn a suggestion down by keeping the approved stops. They stay on their days, even if they could now be sooner, and that counts as an approval.
- A stop can't be called off on its own day, since the team may be making it out of signal. The one exception is a position that says the boat never got there.
- A corrected report leaves an approved stop on its day while it still catches someone, and the form warns if fewer would be home by then. If nobody would, that stop is called off, and the others keep their days. From the stop's own day, such a report is refused, and the team records the second visit instead.
- A changed trip calls off the stops that no longer fit, including any that the boat can't now reach in time after the days that it has waited. Of two that now clash, the one further up is kept.
- Once a stop's day has come or a position has been given, the trip's start, speed and turning point can't be changed. Its names can, and so can its spare days, but not to fewer than are used. Until then, a changed trip redraws the timetable from the start.
- Days that the boat has spent waiting stay used if the stop is called off. Only a redrawn timetable, or a position further up, can alter them.
- A second visit can be recorded from the stop's day on, and counts up to all of the households that were absent, since families come home early.

**The boat's position**
- From the day that the boat is due to start back, a supervisor can give the km where it's moored tonight, from 0 to the turning point, the day that it sails on, which is tomorrow or later, and its speed from there.
- Settlements above that km are behind the boat.
- A position confirms the timetable if it's at an approved stop where the timetable has the boat stopping or waiting today, keeps the speed, and sails no later than the day after the last stop at that km. It calls off nothing, and changes no date, the arrival included, nor the spare days used or left. A boat that's moored until an earlier position's day to sail isn't waiting.
- After any other position, the timetable runs on from that km and day, as the next four lines say. Lost days move the arrival, and use no spare day.
- At or above that km, a stop whose day has come stays, recorded or not. Its spare day stays used, as do the days that the timetable had the boat waiting there, up to and including today.
- Below that km, such a stop is called off, and its day and any waiting are spare again. If it has a recorded visit, the position is refused, naming the settlement.
- A stop still to come is called off if the boat is past it, or if it no longer fits. The others keep their dates.
- A later position replaces the last from there on, and may be further up. It brings back no stop that was called off, even if it corrects a slip.
- The page names the stops that a position would call off, and asks first. If they've changed by the time that it's saved, it's refused.
- Any position counts as a change for an approval, whether that's awaited or out of date. The return trip shows the last one, with the spare days used by that night, and the logbook all of them.

**The page**
- It's in English.
- While an entry is waiting to be sent, the page says so in view, however far it's scrolled. It holds up no screen, and the signal's return changes no screen and closes no form.
- If the signal fails after an entry is taken and before the board shows it, its row says "Sent", and its form goes on from that entry.
- Once the day that a boat starts back has gone, its river says that it "was due to start back" then, since it may have left late.
- In the river's drawing, the number over a bar says that it's the absent.
- It needs a connection to load, and keeps no board on the device. If a phone closes the tab, waiting entries are kept, but no more can be written until there's a connection.

**Correcting a total where there's a report**
- If the total goes up, the new households are absent, with no date. If it goes down, they come off the absent: first those with no date, and then those expected home latest. Putting it back up doesn't bring their dates back.
- The report keeps its counted, its note, and who sent it and when. A recorded visit keeps its count.
- It counts as a corrected report for the stop there, for an approval from an older screen, and for whether a plan awaits approval. So a total that leaves nobody absent calls the stop off, and is refused from the stop's day.
- It's also refused if it's less than the households counted, including those of a second visit, or if it would make an 11th group. A name or a km that's changed along with it is then not saved either.
- Before it's saved, the form shows what the absent and their groups would become, and what the stop would catch or that it would be called off. If the report, the stop or the visit has changed since the supervisor saw that, it's refused.
- The logbook gets a line with both totals, the absent as they now are, and who changed it. With no report, there's no line.
- It isn't an entry, so it overtakes none, and doesn't count as hearing from the team. A waiting report that adds up to the old total is refused.

**Setting up**
- A river has up to 500 settlements and 60 spare days. No settlement is beyond where the boat turns back, and no two have both the same name and the same km.
- While a settlement has a report, it can't be removed. While it has a stop, it can't be moved. If the boat has waited there for a stop that was called off, it can't be moved or removed.
- A river can be removed only if it's a sample or has no settlements. The samples can be loaded only while there are no rivers.
- A sample is marked as one wherever it's listed, and on its own screens. Removing it deletes its reports and visits, and the page says so first.
- Once there's a real river, even one with no settlements, samples are left out of the overall totals, the count of trips that await approval, and the list of settlements with no report.
- Someone who is disabled comes off their river, and can't be put on one. Nobody changes their own river, and a supervisor changes only a team member's.
