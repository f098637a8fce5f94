# Reviews

Bugs 1 to 6 below have since been mended, and so has Try saving again. The owner has agreed that a
Restock box is never joined. The other findings stand, and README.md gives them under Limits.

## January 9, 2027, after Use fewer boxes (b850c91)

I drove the built page in Chromium, and printed to PDF. I tried double clicks, corrections, reopening,
two tabs, full, damaged and erased storage, an older version, odd names and amounts, and a phone's
width. A crate of 300 lines and 175 boxes took about 9 s from Review to its labels.

The brief's three rules held. On 55 random returns with 35 notes, over passing days, month ends and a
leap day, the boxes and the credit agreed with a model written from README.md, and none changed later.

Each case below begins on a first visit, on March 1, 2027. Unless it says otherwise, batches are picked
from the list, and packs are loose, intact and rightly stored.

### Bugs, worst first

**1. A double click on Cancel also throws away the correction that was waiting.**

- Input: add 5 INS-3306 and 3 APX-1188. Begin to correct INS-3306, and choose "Got too warm or cold".
  Begin to correct APX-1188, and double-click Cancel.
- Right: the correction of INS-3306 is back in the form, as it is after one click. README.md says that
  an interrupted correction comes back. Once it's saved, the insulin goes to Disposal, and the credit
  is $143.64.
- Seen: the form is empty, with no notice. Check and sign has no warning, puts the warm insulin in
  Cold restock, and expects $338.14. It happens at a phone's width too, but not when Cancel moves
  between the clicks, as it does with the sample crate's insulin.

**2. A box with many lines prints its label across two sheets.**

- Input: add 3 LOS-4415, and 2 opened packs of each of MET-6602, AMX-2417, OME-7731, SER-5120,
  ATV-9054, APX-1188, LOS-4419, SAL-8140 and OME-7702. Tick Use fewer boxes, finish, and print.
- Right: one label for the box of 21 packs, with its kinds, its number and its barcode together. The
  brief asks for labeled boxes, and the ticket says that the label must be clear in print.
- Seen: on Letter and on A4, sheet 1 has only the page's heading. Sheet 2 has the label, with no
  barcode and no return number. Sheet 3 has the barcode, with no kind or handling line. A joined label
  first splits at 8 lines on Letter and 9 on A4. Without the tick, a Disposal box of 11 lines split too.

**3. Picking another batch in a correction keeps an expiry that nobody typed.**

- Input: add 5 MET-6348, and let the page fill in 01/2027. Correct the line, pick MET-6602, and save.
- Right: the expiry becomes 07/2028, and the packs go to Restock for $17.45. README.md says that
  picking a batch fills in its expiry "unless you've typed one".
- Seen: it stays 01/2027, and five good packs are labeled "To be destroyed", for $0.00. The form and
  the line do say to check the pack.

**4. Credit the rest in full doesn't leave out a row that's wholly refused.**

- Input: begin note A on R-1042, and press Credit the rest in full. Type 9 under Refused for the
  9 APX-1188, and press it again.
- Right: none of that row is credited, since README.md says that it leaves out packs typed as refused.
  With 8 refused, it does go down to 1 credited.
- Seen: the row still has 9 credited for $430.92, beside the 9 refused. The note is then refused until
  that's cleared by hand, so nothing wrong is saved.

### For the owner to decide

These are gaps that README.md names, or that follow from its rules. I saw each one.

- **A killed browser loses a return that has labels.** I finished R-1043 and killed Chromium 10 s
  later. It then said "There's no return R-1043", with no warning.
- **Erased data lets packs earn twice.** I finished the last 3 APX-1188, and cleared the storage with
  the page open. Three more earned $143.64, under the same barcode, R-1043-1, with no warning. They
  also earn again if just that return is deleted from the saved text.
- **A clock that's set back restocks expired packs.** At June 1, 2026, 7 expired MET-6348 went to
  Restock for $21.98. There was no warning, though the saved returns were dated later than that.
- **Going back a version changes a finished return's boxes.** The version before Use fewer boxes showed
  the joined R-1043 as two boxes, and once it had saved, so did this one. An old tab that was merely
  left open did no harm, though README.md warns of it: it said "This browser won't save".
- **Credit the rest in full can make a false shortfall.** On R-1042, type 3 APX-1188 credited for
  $140.00, and press it. The count becomes 9 and the typed amount stays, so the other 6 are credited
  with nothing, and the return is Short by $290.92.
- **A note can credit packs that no delivery had.** Of 50 LOS-4415, 28 are matched. A note that also
  credits the other 22 with $110.88 is accepted, and the return is Settled, with that much Over.
- **Try saving again never works once another tab has saved.** The page goes on saying that the browser
  won't save, and takes more lines that it can't keep. It doesn't say there that a reload is the way on.
- **Two tabs that save at the same instant lose a line,** 4 times in 4. At 5 ms apart, none was lost.
- **README.md's question about Restock boxes is still open.** With the tick, 3 ATV-9054 and 10 LOS-4415
  go as two boxes. I agree that the brief requires that.

## January 9, 2027, a second look at the same code (9089d3f)

I drove the built page in Chromium, and looked where the review above didn't. I tried the Print buttons
through the browser's print dialog, other paper sizes, dark mode, the keyboard alone, Back and Forward
with forms open, a page restored from the cache, blocked storage, going offline, four time zones and
locales, huge numbers, odd addresses, Undo, the search, and widths from 320 to 1,024 pixels. With 1,000
saved returns, the list opened and a line was added in under a second each.

I also took about 1,000 random steps in two tabs, making returns and notes. No delivery was overdrawn,
no finished return changed, and the page never stopped with an error.

The cases begin as those above do, and the bugs' numbers go on from there.

### Bugs, worst first

**5. The Print buttons leave out most rows of a long return.**

- Input: add 42 lines of 1 ATV-9054 and 42 lines of 1 OME-7731. Finish, and press Print labels and
  credit. Then open Print a query, and press Print query.
- Right: each has all 84 rows, which add up to $227.22. The brief asks for the expected credit to be
  explained, and README.md says that the query has the comparison.
- Seen: the statement has 1 row, then "[… +83]", then sheets with only column headings, and then the
  signed total of $227.22. The query has 18 rows and "[… +66]", and none of the omeprazole. The page
  gives no warning, and pressing again doesn't help. With 83 rows, the statement is whole.
- To see it, press the page's own button. A PDF that's asked of the browser directly, as by DevTools'
  `Page.printToPDF`, has every row. I used Chromium's `--kiosk-printing`, with Save as PDF.

**6. A double click on Save changes also saves the half-typed correction that was waiting.**

- Input: add 30 ATV-9054 and 3 AMX-2417. Begin to correct ATV-9054 to 36, but get only as far as "3".
  Begin to correct AMX-2417, type 4, and double-click Save changes.
- Right: only AMX-2417 is saved, and the other correction is back in the form, as it is after one click.
  README.md says that an interrupted correction comes back. The crate has 34 packs, for $90.60, and
  Check and sign warns that an entry is still open.
- Seen: ATV-9054 is saved as 3 packs, and the form is empty, with no notice. Check and sign has 7 packs
  and no warning, and the credit is $24.18. It happens at a phone's width too. This is like bug 1, but
  on the other button, and it changes the saved crate.

### For the owner to decide

I saw each of these. None breaks a rule in README.md.

- **A mistyped note can become permanent.** On R-1042, record 7 APX-1188 credited for $353.16, a slip
  for $335.16, and 2 back with you. Finish a return of 5 APX-1188. From the next day, that return can't
  be reopened and the note can't be removed. No amount can be negative, so the false $18.00 Over stays.
- **Paying for refused packs later hides a shortfall.** On R-1042, record the 9 APX-1188 as refused and
  the rest in full. If the wholesaler then pays $400.00 of their $430.92, a second note can take that
  only as a top-up. The return is Settled, with $400.00 Over and nothing Short. To see the $30.92, you
  have to remove the first note and enter it again without the refusal.
- **Typing over a picked batch keeps that batch's expiry.** Pick MET-6602, and then type MET-6348
  without picking it. The expiry stays 07/2028, so 7 expired packs are told to stay at the pharmacy,
  though the page says to check the pack. With a batch that was never delivered, such as MET-6601,
  nothing questions the expiry. This is a new entry, so mending bug 3 may not reach it.
- **An old return blames its note for not reopening.** With a note, the week-old R-1042 says that it
  "can't be reopened, since it has a credit note". Removing the note, which has no Undo, doesn't help.
- **A clock that's ahead on the first visit hides the deliveries.** I first opened the page a year
  ahead, and then put the clock right. For the recalled LOS-4415, it said "We never delivered this
  batch to you, so it can't earn credit", with no word of the clock.
- **On 4 × 6 inch label paper,** two boxes' labels share each sheet, and the statement's Credit column
  loses its cents.
