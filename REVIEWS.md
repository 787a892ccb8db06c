# Reviews

Bugs 5, 6 and 10 are open. Bugs 1, 2, 3, 7, 8 and 9 have been fixed. The owner has chosen to keep what 4 describes, and README.md now gives that as the rule.

## 9 January 2027, of commit 0a83ddd

I read the rules and the views, and drove the built page in Chromium. I tried odd numbers and dates in an English and a Greek browser, two tabs, double clicks, Undo, cut and overloaded backups, full storage, printing, a phone's width and 1,000 past bookings. I timed the plan on 626 drawn boards of 20 to 80 cards. On 100 more, with tanks at the edges of the tables, I checked the screens against my own sums: capacity, waits, shares, invoices and old tanks' totals. None of the spec's three rules failed there, and no total of old tanks was wrong.

Below, it's Mon 1 March 2027 unless another day is given. The settings are the defaults, the cranes are the sample's, and each job is ready, has hot water and is 150 kg at 10 m unless it says otherwise. **The pair** is Limassol, and Ypsonas at 20 m, booked together under the long boom. It costs €340.00, shared as €117.69 and €222.31, since they'd pay €180.00 and €340.00 alone.

### Bugs, worst first

**1. A coming booking's shares go by prices that no longer exist, and then jump at an unrelated save.**
- Input: book the pair for Fri 5. Raise the lorry crane's minimum fee to €300, and open Lift lists.
- Right: €159.38 and €180.62. README.md shares a cost "in proportion to what each job would pay alone", and only a day that has passed keeps its fees.
- Seen: still €117.69 and €222.31, with Limassol at "€180.00" alone, which no crane charges. Open Limassol's card and press "Save job" with nothing changed, and they become €159.38 and €180.62, without a word. Giving it an old tank of 120 kg does the same, though that isn't to be charged. Deleting the lorry crane is alike: nothing changes until such a save, and then it's €170.00 each.

**2. A map link in one job's notes takes every new tank's weight and reach off the printed lift list.**
- Input: book Limassol and Ypsonas under the lorry crane. In Limassol's "Address and notes for the operator", paste a map link of about 220 characters, or 200 x's. Print the list on A4.
- Right: each line has its tank, what the table allows and what's to spare, as it does with a short address. They're what the operator signs for.
- Seen: the PDF has only the "Lift" column, for both jobs. "Tank", "Table allows", "To spare" and "Installed" are off the paper, and the line for his signature is still there. An old tank is printed, so its weight is then the only one on the sheet.

**3. A plan card with a home without hot water doesn't say that it's late.**
- Input: the lorry crane is the only one, and is busy from Tue 2 to Thu 4. Limassol has no hot water. It and Ypsonas are both promised Wed 3.
- Right: the card says that Fri 5 is late. README.md: "The job gets the first free crane, and its card says that this is late." A lone Limassol with hot water is told "even the first free crane is late".
- Seen: "Book now, lift on Fri 5 Mar", and "Limassol has no hot water, so this doesn't wait for any saving." The promised dates are in the table, unmarked, and nothing on the plan says that either is missed. The first warning is in the booking form.

**4. Once a day is all ticked off, a corrected tank goes by the old table, and isn't priced.** README.md says that on a day that has passed, "ticked off or not", correcting a tank "prices it at those fees, under the lifting table as it is now". In each case it's Thu 4, and both jobs of Tue 2 are ticked off. With only Limassol ticked off, each gives the right answer.
- Input: Limassol and Ypsonas were under the lorry crane. Change its 10 m row from 430 kg to 300, and give Limassol an old tank of 400 kg. Right: refused. Seen: the form says "None of your cranes can lift this", but saves it, and the lift list has 30 kg to spare of 430.
- Input: the same, with 600 kg in the row and an old tank of 500 kg. Right: saved. Seen: the form says "Covered by Lorry crane", and refuses it because "Lorry crane lifts only 430 kg there".
- Input: the jobs are the pair. Give Limassol an old tank of 500 kg, which only the long boom lifts. Right: €170.00 each. Seen: still €117.69 and €222.31, with Limassol at €180.00 alone.

**5. A crane that's added or deleted later changes a past day's shares, when a tank is corrected.**
- Input: the pair was booked for Tue 2, and isn't ticked off. On Thu 4, add a crane with a €100 minimum and €50 a lift, which lifts 200 kg at 12 m. Give Limassol an old tank of 160 kg.
- Right: still €117.69 and €222.31, as they are if no crane is added. README.md says that a past day "keeps the fees that it had", and that a correction is priced at those.
- Seen: €77.27 and €262.73, by a fee that wasn't on the board that day. If the lorry crane is deleted instead, it's €170.00 each.

**6. Ticking off a lift can switch to another day's list, and lose a typed invoice.**
- Input: there are three bookings of one job each, on 25, 26 and 27 February, none ticked off. Open Lift lists, and take the job off the 25th, which brings up the 26th. Type an invoice of 250, and tick off its lift.
- Right: the 26th stays on the screen, with its typing. README.md says that leaving an invoice "asks first if it has unsaved typing".
- Seen: the screen changes to the 27th, and the 250 is gone, with no question.

### For the owner to decide

I saw each of these, with the lorry crane alone unless it says otherwise. README.md allows them or is silent, but they could hurt.

- **A card can be late though a crane with room is coming next door in time.** The crane is booked at Ypsonas for Wed 3. Paphos, promised Tue 2, and Limassol, promised Wed 3, have no hot water. Limassol is told to book Thu 4, at €180.00. Only once Paphos is booked does it become "Add to Wed 3 Mar", at €90.00. So ringing for both cards together loses a promise. Is that within "grouping is greedy"?
- **A double click on "Mark crane busy on Tue 2 Mar" marks Wed 3 too,** with no message. A home without hot water then gets Thu 4.
- **Joining a booking ignores the cost of waiting.** Limassol, promised 29 April, is told to join Ypsonas on 28 April. That's eight weeks' wait to save €90.00, and the card offers nothing sooner.
- **Booking by hand can take another card's only day, with no warning.** Limassol is promised Tue 2, and Paphos Sat 20. Book Paphos for Tue 2, and Limassol is late.
- **Two new customers use up the day to spare.** Paphos, promised Mon 8, waits until Fri 5. If two distant homes without hot water ring that day, it gets Tue 9.
- **An invoice stays when jobs are taken off.** Take two of five off a booking that's invoiced at €290, and the other three pay all of it.
- **A rare board freezes the page.** One of the 626, with 60 cards and both cranes, took 10 seconds to plan. The rest took under 4.

## 9 January 2027, second review, of commit bf85f2d

The program is the same as above, and I looked where that review didn't. In Chromium, I tried two crews, following the plan day by day, printouts of several pages, dragging cards, editing a table's rows, deleting a crane, Undo and Back with a form half filled, midnight, three time zones, blocked storage and a year of closed days. I timed 751 drawn boards of 30 to 80 cards with other settings than the defaults. One took 12 seconds, and the rest under 5. In tests that I didn't commit, I followed the plan to its end on 10,000 new boards, and no wait lost a promise that booking at once kept. I followed 21,354 more to see who else a wait affects.

The day, the settings and the jobs are as in the review above, and the lorry crane is the only one unless it says otherwise. The bugs' numbers go on from there.

### Bugs, worst first

**7. A home with hot water takes the crane that a home without it needs, and makes it late.**
- Input: both cranes, and two crews. Limassol, and Nicosia at 20 m, have no hot water and are promised Tue 2. Both get Tue 2, Limassol under the lorry crane and Nicosia under the long boom. Now add Ypsonas at 20 m, which has hot water and is promised Wed 31.
- Right: both still get Tue 2, and Ypsonas comes later. That's the plan once Limassol's lorry crane is booked by hand. SPEC.md gives "priority to homes without hot water". README.md lets greedy grouping miss a promise, but puts those homes "ahead of all others".
- Seen: Limassol and Ypsonas share the long boom on Tue 2, to save €180.00. Nicosia gets Wed 3, past its promise, while the lorry crane and a crew are idle on Tuesday. Its card says that it "doesn't wait for any saving". Booking from the top card down doesn't mend it.

**8. A printed lift list whose lifts run onto a second page has no total of old tanks.**
- Input: let the lorry crane do 9 lifts a day, and book 9 jobs in Limassol. Each has an old tank of 100 kg, and the note "14 Agias Zonis, behind the bakery. Wires over the gate." Print the list on A4.
- Right: "9 old tanks to take away, 900 kg in all" under the lifts. TICKET.md says "The printout has it". With 8 such jobs, it does.
- Seen: the PDF's second page has the ninth lift, and then the line for the signature. The total is on neither page, and nor is "The operator has the last word on each lift". It's the same with 10 jobs. With 24, the line for the signature is missing too.

**9. Entering an invoice before the day stops neighbours from joining that crane.**
- Input: Limassol is booked for Tue 2. Ypsonas has no hot water and is promised Tue 2, and is told "Add to Tue 2 Mar", at €90.00. On Limassol's lift list, enter an agreed price of 170 as the invoice.
- Right: still "Add to Tue 2 Mar". README.md says that "a neighbour joins a crane that covers it and has room, unless a crane of its own would cost less and is free in time". It makes no exception for an invoice, though the code seems to mean one.
- Seen: Ypsonas is told to book its own crane for Wed 3, at €180.00, which is past its promise. The plan doesn't mention Tuesday's crane, or why it's passed over.

**10. Once a crane is deleted, its lifts can't be unticked, and the reason that's given is false.**
- Input: both cranes. Limassol is booked under the lorry crane for Mon 1, and is ticked off by mistake. Delete the lorry crane, which asks nothing. Reload, so that Undo is gone, and untick the lift.
- Right: the job can go back to Ready, or at least the page says that its crane has been deleted.
- Seen: "That has been changed or removed in the meantime", though nothing has changed since the list was opened. The card stays installed, and has no "Take off" or "Delete". Correcting its reach to 20 m is refused with "Take the job off its booking first", which can't be done.

### For the owner to decide

I saw each of these on the page. README.md allows them or is silent, but they could hurt.

- **A wait can keep another home without hot water for longer.** Paphos is promised Mon 8. Nicosia and Larnaca have no hot water, are expected on Thu 4 and Fri 5, and are promised Fri 12. Paphos is told to wait, "about €28.00 ahead", and ends up with Sat 6, so Larnaca gets Mon 8. If Paphos is booked at once, Larnaca gets Sat 6. All three cards were on the board from the start. A home without hot water was lifted later in 355 of those 21,354 boards. Should a wait protect these homes, as it does promises?
- **The plan can wait for a neighbour whom it then sends to another crane.** Kolossi is booked for Tue 16. Parekklisia is ready, Limassol is expected on Fri 5, and both are promised Sat 20. Parekklisia is told to wait for Limassol, "about €96.00 ahead". On Fri 5, Limassol is told to join Kolossi. Followed to the end, Parekklisia is lifted alone on Fri 19, for the €180.00 that it would have paid on Tue 2.
- **A booked home that loses its hot water gets no advice.** Limassol is booked for Wed 24. Tick "The home has no hot water". The plan counts it, but says "Nothing to book", though the crane is free tomorrow.
- **Joining can raise the shares of customers who are already booked.** Four jobs in Limassol at 20 m have the long boom for Fri 5, at €85.00 each. With both cranes on the board, Ypsonas is told to join, and they then pay €93.83 each. The card shows the new shares, but doesn't say that they've risen.
- **"Take off" on a booking's last job deletes the booking without a word,** even if it's confirmed and invoiced. "Cancel booking" asks first, and says to tell the operator.
- **A new price withdraws the operator's confirmation, without a word.** Change the lorry crane's price of a lift from €55 to €56, and Friday's confirmed list is unconfirmed, though nothing on it has changed.
- **The sample's message to the operator doesn't say that its table is made up,** as the screen does. That matters if real jobs are added to the sample.
- **"Start your own" resets the settings too.** Two crews go back to one. Its question names only the jobs, cranes, bookings and diary.
