# Reviews

Of the bugs below, only the second and third of the latest review are still open. Of the points for the owner, the on-time position, the moored boat and the double count have been changed, and the rest stand as built.

## 2027-01-09, of 73b79e5
Three more bugs, all in the page. The first can stop a team's work until it has a signal. None loses saved data or breaks a proved rule. The code is the same as in the review below, so that one's findings are still open.

I looked where that review didn't: a signal that fails partway through a send, weeks with no signal, two tabs with one outbox, midnight with a screen open, a team moved to another river, pasted lists, the tables' search, and 360-pixel screens. On the built server I tried plain HTTP on a local name with a Brazilian browser, two admins disabling each other at once (one was left), and 500 settlements with the longest notes, through a restart. I also deployed over the two releases before this one, with a report waiting in an open page. The boards kept their figures, and the report arrived.

The cases start from the Purus of TICKET.md, with its suggested stops approved, unless they say otherwise.

### Bugs
**1. If the signal fails as an entry is sent, a team can't open its board, return trip or logbook until it's back.**
- Input: Ana has her board open. The connection stops carrying anything while the phone still thinks that it's online, as on one bar, or a boat's Wi-Fi with no uplink. She sends 8 counted and 4 absent for Ariá, which waits. She presses "Return trip", then her account, and then the app's name. In a scene, set `:lost_request(1)` or `:lost_reply(1)`, send the report, and then set `:offline`.
- Right answer: each screen opens, as it does with no entry waiting. README.md says that reports can be written with no signal, and that "from any screen, the app's name leads back to their board".
- What it did: "Return trip" changes the address, but the board stays, so she can't read the timetable. "Logbook" is the same. Her account does open, and then neither the app's name nor Back leaves it, so **she can write no more reports**. If she sent a visit from the return trip, it's the board that won't open. In scenes that lasted the three hours that I waited. In Chromium, against the built server, it lasted the two minutes that I waited, whether connections hung or were closed. It ends when the signal returns, and the waiting entry is then saved.
- The screen that she asked for opens at that moment, however much later. If she's typing another report by then, its form is closed, and a notice quotes what she had typed.
- If the phone knew that it was offline before she sent the entry, the screens do open, but each press can take up to 27 seconds.

**2. A report that was saved is said not to have been, and its writer is invited to undo the correction of it.**
- Input: Ana sends 8 counted and 4 absent for Ariá. It's saved, but the reply is lost, and the boat is then out of signal. An hour later a supervisor sees it on the board, and corrects it to 9 and 3, as after a radio call. Ana's signal returns 25 hours after that.
- Right answer: her entry stops waiting, with no warning, as it does if the signal returns after one hour. It was taken, and the supervisor wrote theirs on top of it.
- What it did: it says "Your entry for Ariá wasn't saved. Someone else has reported on Ariá since you wrote this", and offers "Send mine anyway" for her older figures.

**3. The No report screen's search doesn't find the statuses that it shows.**
- Input: on a Purus where only Bacuri has a report, a supervisor opens "No report". Ariá shows "Passed, no report", and Cajual and Dourado "No report yet". They search for "No report yet".
- Right answer: Cajual and Dourado. A river's board finds its rows by their status.
- What it did: it finds nothing, and nor does "Passed, no report" or "No report". "Not reached" and "Passed over" find them, though no row says either.

### For the owner to decide
These follow NOTES.md or README.md, but could hurt a user.
1. **Stops can be changed under a boat that can't hear of it.** On March 10 the team loses its signal, and a supervisor unticks Cajual and approves, which moves Bacuri from the 15th to the 13th. The team follows the plan that it has, and counts all 10 at Cajual on the 13th. That visit is refused, with "Correct its report instead". Bacuri's stop now counts as made, though the boat has yet to get there, and the suggestion leaves its 7 out.
2. **Withdrawing a report calls off its approved stop with no warning.** It asks only "Withdraw the report on Cajual?". A corrected report that would do the same is warned of.
3. **A slip in the trip calls off stops without asking.** With a stop approved at Cajual, saving the start as March 10, 2026 calls it off, and putting the year right doesn't bring it back. Only the form's small print says that this can happen, where a position names the stops and asks first.
4. **Households can be counted twice after a visit.** Ana records 4 found at Cajual, and then also corrects its report from 20 and 10 to 24 and 6. The report's form doesn't mention the visit, and the board has 28 counted where 24 were.

## 2027-01-09, of 8185114
Three bugs, all in the team's dialog. None loses saved data or breaks a proved rule.

I read the server, the page and their claims, and tried scenes with no signal, lost and repeated replies, full storage, signing out with an entry waiting, two supervisors in one form, odd numbers, and invitations to disabled or higher-ranked people. On the built server I tried a stranger, eight corrections of one total at once (one was taken), and a kill and restart (nothing changed). In Chromium, with 500 settlements and 60 spare days, each screen that I opened and each save took under half a second.

Unless it says otherwise, each case below starts from the Purus of TICKET.md, with its suggested stops approved: Dourado on March 10, Cajual on the 13th and Bacuri on the 15th.

### Bugs
**1. A visit's dialog loses its form and its Cancel button if the stop is called off.**
- Input: on March 13, Ana presses "Record visit" at Cajual. While that's open, a supervisor gives the position km 300, sailing on March 14, which calls the stop off.
- Right answer: the dialog says that the stop was called off, or offers the report, and can still be closed. A team has to be able to get back to its board.
- What it did: only "Cajual. Km 250, with 30 households on the register" is left, over the board, with no field, no button and no reason. If she had typed a count, a notice quotes it, and dismissing that leaves the same empty dialog. Escape closes it, but on a phone there's nothing to tap, and a page that's reloaded without a signal doesn't come back.

**2. An open form can keep the old total, and refuse figures that are right.**
- Input: with no signal, Ana sends 8 counted and 4 absent for Ariá. She opens it again and types 9 and 5, which is refused, since the total is 12. She leaves the form open, a supervisor corrects the total to 14, and her signal returns. Her waiting report is refused, as it should be. She presses "Send report" again.
- Right answer: 9 and 5 are taken. NOTES.md says that once the total is corrected, the report or visit "can then be sent again, from the form that's still open".
- What it did: under the heading "with 14 households on the register", it says "9 counted and 5 absent make 14, but Ariá has 12 households. If that total is wrong, ask a supervisor to correct it." She can't send it from that form.
- It also happens with a signal, if someone else's entry comes in while the form is open. On March 13, Ana's visit of 12 at Cajual is refused. A supervisor records 10 for her, and corrects the total to 32. Her form still says "That's more than the 10 that were missed here", where she should be shown both entries and choose. It works once she cancels and types it again.

**3. A team is told that someone else has reported, when nobody has.**
- Input: on March 10, with no signal, Ana corrects Dourado's report to 40 counted and none absent, sending it despite the warning. She then opens "Record visit" there and types 0. While that's open her signal returns, and the report is refused as too late. She presses "Send".
- Right answer: the visit is taken. NOTES.md refuses an entry only if another has come in that its writer hadn't seen, and none has.
- What it did: it's refused with "Someone else has reported on Dourado since you wrote this", beside her own first report. It stays off the board unless she presses "Send mine anyway".

### For the owner to decide
These follow NOTES.md or README.md, but could hurt a user.
1. **Giving the position of a boat that's on time can cost it a stop.** Take 2 spare days, Cajual at km 290 with 10 absent who are all home on March 12, and stops at Dourado on the 10th and Cajual on the 12th. On the 10th the supervisor gives km 380, sailing on the 11th at the same speed, just as planned. After a warning, Cajual is called off and can't be approved again, since "a stop here would have to be by Mar 11". The plan had the boat home on March 16. Now its last spare day would have it home on the 15th.
2. **A boat that started early is charged for days that it never waited.** Have Ariá's 5 home on March 12. On March 9, the supervisor learns that the boat left on the 6th. A position is refused with "change the trip instead". That change calls off all three stops, and shows "Waiting 3 days" at Dourado. A position at km 100, sailing on the 10th, keeps those 3 days used, and no stop is suggested. Had no stops been approved, none would be used, and Ariá's 5 would be caught on March 12.
3. **A boat that's moored where it waits for a stop can lose that stop.** On March 12 it's at Cajual, and will sail on the 14th, after its stop on the 13th. Giving that position calls the stop off, after a warning, and the team's visit on the 13th is then refused. The stop stays only if the supervisor says that it sails on the 13th, which the form doesn't explain.
4. **A mistyped total loses the dates.** Cajual is saved as 23, and then put right to 32. That leaves 3 home on March 11 and 9 unknown, and its stop catches 3 where it caught 10, until someone types the report again. The form does show it first.
5. **Signing out with no signal stops the team's work, and doesn't ask first.** The board goes until there's a signal. A waiting report then isn't sent, and a teammate who signs in on that phone doesn't see it. It arrives only when its writer next signs in there.
6. **NOTES.md's two open questions are refused as it says.** By the first, if Dourado's 2 absent turn out on March 10 never to have existed, its total can't go to 38, so one of them stays absent for good.
7. **A team member who's made a supervisor stays listed as that river's team,** and their menu on the People screen no longer offers to take them off.
