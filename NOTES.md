# Notes

## Open questions
- **What does "the most households per stop" mean?** Read as an average, it would always pick one stop and leave the other spare days unused. So the suggestion is the set of stops that catches the most households in all. Of two that catch as many, it's the one with fewer stops, and then the one that uses fewer days.
- **How long is a stop?** The brief doesn't say. Here it takes one spare day, however many households there are, and each day that the boat waits for families takes another.
- **What if the families come home on different days?** A report has one date, by which they should all be home. If nobody knows it, that settlement can't have a stop.
- **What if a team finds more households than the total?** The report is refused until a supervisor has corrected the total.

## Rules that always hold
1. Return stops run in downstream order.
2. Return stops fit within the spare days.
3. No stop falls before its families are expected home.
4. A report's counted and absent households add up to the settlement's total.
5. A team can change only its own river's reports.
6. A team sees only its own river, since a report says which houses are empty and until when.
7. Only a supervisor approves stops, or changes a river's trip, its settlements or its team.

## Who may do what
| | Team | Supervisor | Admin |
|-|-|-|-|
| See a river's board, return trip and logbook | Their own | All | All |
| Report, correct or withdraw a report, and record a second visit | Their own | All, as for a report by radio | All |
| See every river's settlements that have no report | | Yes | Yes |
| Approve stops | | Yes | Yes |
| Set up rivers and settlements | | Yes | Yes |
| Invite or disable a team member, and put them on a river | | Yes | Yes |
| Give roles | | | Yes |

Nobody can join without an invitation. A team member is on one river at a time, or on none.
