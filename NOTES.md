# Notes

README.md has who may do what, the limits, and the rules that are proved of each feature.

## Rules that always hold
1. Return stops run in downstream order, and fit within the spare days. From wherever the boat is, it can reach every approved stop ahead on its day, within the days left.
2. A stop catches just the households expected home by its day, and so none whose date nobody knows. Every stop catches someone.
3. A report's groups add up to its absent, and those and the counted to the settlement's total.
4. A team changes only its own river's reports. It sees only its own river, since a report says which houses are empty and until when.
5. Only a supervisor approves stops, gives a position, or changes a river's trip, its settlements, their totals or its team.
6. Stops are approved for the dates and numbers that the supervisor was shown. So an approval is refused if the trip, the position, the stops or a group that could be caught has changed since, or if that group's settlement has moved or has another number absent.
7. A recorded second visit is never lost, unless its river is a sample that's removed.
8. A stop whose day has come stays made, since the team may be making it out of signal, and its spare day is never spent twice. Only a position upriver of it can say that it wasn't made, and never once its visit is recorded.
9. No possible choice of stops and days catches more households than the suggestion, with settlements at one km taken in the order below.
10. Correcting a total changes nobody who was counted, on the way up or at a second visit, and nothing at another settlement.
11. With no signal, a team can always get back to its board and write a report, whatever is waiting or open.
12. A position that confirms the timetable changes no stop and no date, the arrival included, and uses no spare day.
13. An entry that its writer hadn't seen is never replaced without their choosing. Their own is refused, and they're shown both.

## Other rules
**Reports and visits**
- A settlement has one report, which can be corrected or withdrawn. The logbook keeps the earlier figures and notes.
- Each of a report's groups has at least one household, and the date that they're expected home, or none if nobody knows. Groups with the same date, or with none, are joined. With nobody absent there are no groups, so no date is kept.
- The form asks for one date until the team splits the absent, and then says whether the groups add up as they're typed, even with no signal.
- Any return date from 2000 to 2099 is taken, even one that has gone, since a report may arrive late.
- A second visit counts up to all of the households that were absent, since families come home early.
- Once a visit has found anyone, even one that's still waiting, the report's form says so, and refuses fewer absent than were found. A correction that raises the counted asks first, giving what the board would then count. So does sending a refused one again.
- If a team finds more households than the total, its report or visit is refused until a supervisor has corrected that. It can then be sent again, from the form that's still open.
- An entry counts from when it arrives, and not from when it was written. A person can send any number of them.
- Only its writer sees a refused entry. It stays on their device until they send it again, discard it, or write that settlement's report or visit anew.
- Whatever changes while a settlement's dialog is open, it keeps its Cancel, and goes by the settlement as it now is. If the stop is called off or put off, a visit's form says so, quotes the count that was typed, and offers the report. If the settlement is removed, the dialog closes and a notice quotes the typing.
- A settlement with no report is marked as passed once one further up has a report, or the boat has started back.

**The return trip**
- The boat passes a settlement on the day that it has sailed that far, plus any spare days that it has used. That timetable runs from the turning point, or from the last position that didn't just confirm it.
- A settlement has one stop at most, which takes one spare day, however many households there are. Each day that the boat waits for families takes another.
- Days that the boat has spent waiting stay used if the stop is called off. Only a redrawn timetable, or a position further up, can alter them.
- A stop shows what it catches, as in "7 of 9", and the plan's total counts only those.
- Of two plans that catch as many, the suggestion is the one with fewer stops, and then the one that uses fewer days. Each stop is on the first day that catches as many.
- At one km, new stops go first to the settlement whose first group is home sooner, and a tie goes to the one that was listed there first. Approved stops keep their days whatever that order becomes, and the return trip has them by their days.
- A settlement with no stop stays ahead of the boat for as long as the boat is at its km, so it can have one after a stop that's made there.
- A supervisor chooses which group a stop waits for, starting with the earliest. Changing one stop keeps what the others wait for. An approved stop keeps only its day, so it waits for the last group that it catches, as a suggested one does. If a report takes a chosen group away, the stop waits for the one before, or else for the earliest.
- A plan awaits approval when something has changed since the last one, and the suggestion catches more households than the approved stops do on their days, or as many in fewer spare days. The team is told that it does, and not what changed.
- A supervisor can turn a suggestion down by keeping the approved stops. They stay on their days, even if they could now be sooner, and that counts as an approval.
- A corrected report leaves an approved stop on its day while it still catches someone, and the form warns if fewer would be home by then. If nobody would, that stop is called off, and the others keep their days. From the stop's own day, such a report is refused, and the team records the second visit instead.
- Until a stop's day has come or a position has been given, a changed trip redraws the timetable from the start, including any days already sailed or waited. Among the stops that it calls off are any that the boat can't now reach in time after the days that it has waited.

**The boat's position**
- From the day that the boat is due to start back, a supervisor can give the km where it's moored tonight, from 0 to the turning point, the day that it sails on, which is tomorrow or later, and its speed from there. Settlements above that km are behind the boat.
- A position confirms the timetable if it's at an approved stop where the timetable has the boat stopping or waiting today, keeps the speed, and sails no later than the day after the last stop at that km. A boat that's moored until an earlier position's day to sail isn't waiting.
- After any other position, the timetable runs on from that km and day. Lost days move the arrival, and use no spare day.
  - At or above that km, the spare day of a stop whose day has come stays used. So do the days that the timetable had the boat waiting there, up to and including today.
  - Below that km, such a stop is called off, and its day and any waiting are spare again. If it has a recorded visit, the refusal names the settlement.
  - A stop still to come is called off if the boat is past it, or if it no longer fits.
- A later position replaces the last from there on, and may be further up. One that sails sooner than the last corrects it, even at today's stop, or that slip could never be put right. Neither brings back a stop that was called off.
- The page names the stops that a position would call off, and asks first. If they've changed by the time that it's saved, it's refused.
- Any position counts as a change for an approval, whether that's awaited or out of date. The return trip shows the last one, with the spare days used by that night, and the logbook all of them.

**Correcting a total where there's a report**
- It counts as a corrected report for the stop there, for an approval from an older screen, and for whether a plan awaits approval.
- It isn't an entry, so it overtakes none, and doesn't count as hearing from the team. A waiting report that adds up to the old total is refused.
- Before it's saved, the form shows what the absent and their groups would become, and what the stop would catch or that it would be called off. If the report, the stop or the visit has changed since the supervisor saw that, it's refused.
- If it's refused, a name or a km that's changed along with it isn't saved either.
- The logbook gets a line with both totals, the absent as they now are, and who changed it. With no report, there's no line.

**The page**
- While an entry is waiting to be sent, the page says so in view, however far it's scrolled. It holds up no screen, and the signal's return changes no screen and closes no form.
- If the signal fails after an entry is taken and before the board shows it, its row says "Sent", and its form goes on from that entry.
- A date is shown with its year unless it's this year's.
- Once the day that a boat starts back has gone, its river says that it "was due to start back" then, since it may have left late.
- In the river's drawing, the number over a bar says that it's the absent.

**Setting up**
- No settlement is beyond where the boat turns back, and no two have both the same name and the same km.
- While a settlement has a report, it can't be removed. While it has a stop, it can't be moved. If the boat has waited there for a stop that was called off, it can't be moved or removed.
- A river can be removed only if it's a sample or has no settlements. The samples can be loaded only while there are no rivers.
- A sample is marked as one wherever it's listed, and on its own screens. Removing it deletes its reports and visits, and the page says so first.
- Once there's a real river, even one with no settlements, samples are left out of the overall totals, the count of trips that await approval, and the list of settlements with no report.
- An invitation can be withdrawn until it's accepted, which ends its link.
- Someone who is disabled comes off their river, and can't be put on one. Nobody changes their own river, and a supervisor changes only a team member's.
