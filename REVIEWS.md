# Reviews

## 2027-01-09, of 8185114
Three bugs, all in the team's dialog. None loses saved data or breaks a proved rule.

I read the server, the page and their claims, and tried scenes with no signal, lost and repeated replies, full storage, signing out with an entry waiting, two supervisors in one form, odd numbers, and invitations to disabled or higher-ranked people. On the built server I tried a stranger, eight corrections of one total at once (one was taken), and a kill and restart (nothing changed). In Chromium, with 500 settlements and 60 spare days, each screen that I opened and each save took under half a second.

Unless it says otherwise, each case below starts from the Purus of TICKET.md, with its suggested stops approved: Dourado on March 10, Cajual on the 13th and Bacuri on the 15th.

### Bugs
**1. A visit's dialog loses its form and its Cancel button if the stop is called off.**
- Input: on March 13, Ana presses "Record visit" at Cajual. While that's open, a supervisor gives the position km 300, sailing on March 14, which calls the stop off.
- Right answer: the dialog says that the stop was called off, or offers the report, and can still be closed. A team has to be able to get back to its board.
- What it did: only "Cajual. Km 250, with 30 households on the register" is left, over the board, with no field, no button and no reason. If she had typed a count, a notice quotes it, and dismissing that leaves the same empty dialog. Escape closes it, but on a phone there's nothing to tap, and a page that's reloaded without a signal doesn't come back.

**2. An open form can keep the old total, and refuse figures that are right.**
- Input: with no signal, Ana sends 8 counted and 4 absent for Ariá. She opens it again and types 9 and 5, which is refused, since the total is 12. She leaves the form open, a supervisor corrects the total to 14, and her signal returns. Her waiting report is refused, as it should be. She presses "Send report" again.
- Right answer: 9 and 5 are taken. NOTES.md says that once the total is corrected, the report or visit "can then be sent again, from the form that's still open".
- What it did: under the heading "with 14 households on the register", it says "9 counted and 5 absent make 14, but Ariá has 12 households. If that total is wrong, ask a supervisor to correct it." She can't send it from that form.
- It also happens with a signal, if someone else's entry comes in while the form is open. On March 13, Ana's visit of 12 at Cajual is refused. A supervisor records 10 for her, and corrects the total to 32. Her form still says "That's more than the 10 that were missed here", where she should be shown both entries and choose. It works once she cancels and types it again.

**3. A team is told that someone else has reported, when nobody has.**
- Input: on March 10, with no signal, Ana corrects Dourado's report to 40 counted and none absent, sending it despite the warning. She then opens "Record visit" there and types 0. While that's open her signal returns, and the report is refused as too late. She presses "Send".
- Right answer: the visit is taken. NOTES.md refuses an entry only if another has come in that its writer hadn't seen, and none has.
- What it did: it's refused with "Someone else has reported on Dourado since you wrote this", beside her own first report. It stays off the board unless she presses "Send mine anyway".

### For the owner to decide
These follow NOTES.md or README.md, but could hurt a user.
1. **Giving the position of a boat that's on time can cost it a stop.** Take 2 spare days, Cajual at km 290 with 10 absent who are all home on March 12, and stops at Dourado on the 10th and Cajual on the 12th. On the 10th the supervisor gives km 380, sailing on the 11th at the same speed, just as planned. After a warning, Cajual is called off and can't be approved again, since "a stop here would have to be by Mar 11". The plan had the boat home on March 16. Now its last spare day would have it home on the 15th.
2. **A boat that started early is charged for days that it never waited.** Have Ariá's 5 home on March 12. On March 9, the supervisor learns that the boat left on the 6th. A position is refused with "change the trip instead". That change calls off all three stops, and shows "Waiting 3 days" at Dourado. A position at km 100, sailing on the 10th, keeps those 3 days used, and no stop is suggested. Had no stops been approved, none would be used, and Ariá's 5 would be caught on March 12.
3. **A boat that's moored where it waits for a stop can lose that stop.** On March 12 it's at Cajual, and will sail on the 14th, after its stop on the 13th. Giving that position calls the stop off, after a warning, and the team's visit on the 13th is then refused. The stop stays only if the supervisor says that it sails on the 13th, which the form doesn't explain.
4. **A mistyped total loses the dates.** Cajual is saved as 23, and then put right to 32. That leaves 3 home on March 11 and 9 unknown, and its stop catches 3 where it caught 10, until someone types the report again. The form does show it first.
5. **Signing out with no signal stops the team's work, and doesn't ask first.** The board goes until there's a signal. A waiting report then isn't sent, and a teammate who signs in on that phone doesn't see it. It arrives only when its writer next signs in there.
6. **NOTES.md's two open questions are refused as it says.** By the first, if Dourado's 2 absent turn out on March 10 never to have existed, its total can't go to 38, so one of them stays absent for good.
7. **A team member who's made a supervisor stays listed as that river's team,** and their menu on the People screen no longer offers to take them off.
