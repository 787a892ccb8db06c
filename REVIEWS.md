# Reviews

## 9 January 2027, of commit 0a83ddd

I read the rules and the views, and drove the built page in Chromium. I tried odd numbers and dates in an English and a Greek browser, two tabs, double clicks, Undo, cut and overloaded backups, full storage, printing, a phone's width and 1,000 past bookings. I timed the plan on 626 drawn boards of 20 to 80 cards. On 100 more, with tanks at the edges of the tables, I checked the screens against my own sums: capacity, waits, shares, invoices and old tanks' totals. None of the spec's three rules failed there, and no total of old tanks was wrong.

Below, it's Mon 1 March 2027 unless another day is given. The settings are the defaults, the cranes are the sample's, and each job is ready, has hot water and is 150 kg at 10 m unless it says otherwise. **The pair** is Limassol, and Ypsonas at 20 m, booked together under the long boom. It costs €340.00, shared as €117.69 and €222.31, since they'd pay €180.00 and €340.00 alone.

### Bugs, worst first

**1. A coming booking's shares go by prices that no longer exist, and then jump at an unrelated save.**
- Input: book the pair for Fri 5. Raise the lorry crane's minimum fee to €300, and open Lift lists.
- Right: €159.38 and €180.62. README.md shares a cost "in proportion to what each job would pay alone", and only a day that has passed keeps its fees.
- Seen: still €117.69 and €222.31, with Limassol at "€180.00" alone, which no crane charges. Open Limassol's card and press "Save job" with nothing changed, and they become €159.38 and €180.62, without a word. Giving it an old tank of 120 kg does the same, though that isn't to be charged. Deleting the lorry crane is alike: nothing changes until such a save, and then it's €170.00 each.

**2. A map link in one job's notes takes every new tank's weight and reach off the printed lift list.**
- Input: book Limassol and Ypsonas under the lorry crane. In Limassol's "Address and notes for the operator", paste a map link of about 220 characters, or 200 x's. Print the list on A4.
- Right: each line has its tank, what the table allows and what's to spare, as it does with a short address. They're what the operator signs for.
- Seen: the PDF has only the "Lift" column, for both jobs. "Tank", "Table allows", "To spare" and "Installed" are off the paper, and the line for his signature is still there. An old tank is printed, so its weight is then the only one on the sheet.

**3. A plan card with a home without hot water doesn't say that it's late.**
- Input: the lorry crane is the only one, and is busy from Tue 2 to Thu 4. Limassol has no hot water. It and Ypsonas are both promised Wed 3.
- Right: the card says that Fri 5 is late. README.md: "The job gets the first free crane, and its card says that this is late." A lone Limassol with hot water is told "even the first free crane is late".
- Seen: "Book now, lift on Fri 5 Mar", and "Limassol has no hot water, so this doesn't wait for any saving." The promised dates are in the table, unmarked, and nothing on the plan says that either is missed. The first warning is in the booking form.

**4. Once a day is all ticked off, a corrected tank goes by the old table, and isn't priced.** README.md says that on a day that has passed, "ticked off or not", correcting a tank "prices it at those fees, under the lifting table as it is now". In each case it's Thu 4, and both jobs of Tue 2 are ticked off. With only Limassol ticked off, each gives the right answer.
- Input: Limassol and Ypsonas were under the lorry crane. Change its 10 m row from 430 kg to 300, and give Limassol an old tank of 400 kg. Right: refused. Seen: the form says "None of your cranes can lift this", but saves it, and the lift list has 30 kg to spare of 430.
- Input: the same, with 600 kg in the row and an old tank of 500 kg. Right: saved. Seen: the form says "Covered by Lorry crane", and refuses it because "Lorry crane lifts only 430 kg there".
- Input: the jobs are the pair. Give Limassol an old tank of 500 kg, which only the long boom lifts. Right: €170.00 each. Seen: still €117.69 and €222.31, with Limassol at €180.00 alone.

**5. A crane that's added or deleted later changes a past day's shares, when a tank is corrected.**
- Input: the pair was booked for Tue 2, and isn't ticked off. On Thu 4, add a crane with a €100 minimum and €50 a lift, which lifts 200 kg at 12 m. Give Limassol an old tank of 160 kg.
- Right: still €117.69 and €222.31, as they are if no crane is added. README.md says that a past day "keeps the fees that it had", and that a correction is priced at those.
- Seen: €77.27 and €262.73, by a fee that wasn't on the board that day. If the lorry crane is deleted instead, it's €170.00 each.

**6. Ticking off a lift can switch to another day's list, and lose a typed invoice.**
- Input: there are three bookings of one job each, on 25, 26 and 27 February, none ticked off. Open Lift lists, and take the job off the 25th, which brings up the 26th. Type an invoice of 250, and tick off its lift.
- Right: the 26th stays on the screen, with its typing. README.md says that leaving an invoice "asks first if it has unsaved typing".
- Seen: the screen changes to the 27th, and the 250 is gone, with no question.

### For the owner to decide

I saw each of these, with the lorry crane alone unless it says otherwise. README.md allows them or is silent, but they could hurt.

- **A card can be late though a crane with room is coming next door in time.** The crane is booked at Ypsonas for Wed 3. Paphos, promised Tue 2, and Limassol, promised Wed 3, have no hot water. Limassol is told to book Thu 4, at €180.00. Only once Paphos is booked does it become "Add to Wed 3 Mar", at €90.00. So ringing for both cards together loses a promise. Is that within "grouping is greedy"?
- **A double click on "Mark crane busy on Tue 2 Mar" marks Wed 3 too,** with no message. A home without hot water then gets Thu 4.
- **Joining a booking ignores the cost of waiting.** Limassol, promised 29 April, is told to join Ypsonas on 28 April. That's eight weeks' wait to save €90.00, and the card offers nothing sooner.
- **Booking by hand can take another card's only day, with no warning.** Limassol is promised Tue 2, and Paphos Sat 20. Book Paphos for Tue 2, and Limassol is late.
- **Two new customers use up the day to spare.** Paphos, promised Mon 8, waits until Fri 5. If two distant homes without hot water ring that day, it gets Tue 9.
- **An invoice stays when jobs are taken off.** Take two of five off a booking that's invoiced at €290, and the other three pay all of it.
- **A rare board freezes the page.** One of the 626, with 60 cards and both cranes, took 10 seconds to plan. The rest took under 4.
