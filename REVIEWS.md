# Reviews

## January 9, 2027, after Use fewer boxes (b850c91)

I drove the built page in Chromium, and printed to PDF. I tried double clicks, corrections, reopening,
two tabs, full, damaged and erased storage, an older version, odd names and amounts, and a phone's
width. A crate of 300 lines and 175 boxes took about 9 s from Review to its labels.

The brief's three rules held. On 55 random returns with 35 notes, over passing days, month ends and a
leap day, the boxes and the credit agreed with a model written from README.md, and none changed later.

Each case below begins on a first visit, on March 1, 2027. Unless it says otherwise, batches are picked
from the list, and packs are loose, intact and rightly stored.

### Bugs, worst first

**1. A double click on Cancel also throws away the correction that was waiting.**

- Input: add 5 INS-3306 and 3 APX-1188. Begin to correct INS-3306, and choose "Got too warm or cold".
  Begin to correct APX-1188, and double-click Cancel.
- Right: the correction of INS-3306 is back in the form, as it is after one click. README.md says that
  an interrupted correction comes back. Once it's saved, the insulin goes to Disposal, and the credit
  is $143.64.
- Seen: the form is empty, with no notice. Check and sign has no warning, puts the warm insulin in
  Cold restock, and expects $338.14. It happens at a phone's width too, but not when Cancel moves
  between the clicks, as it does with the sample crate's insulin.

**2. A box with many lines prints its label across two sheets.**

- Input: add 3 LOS-4415, and 2 opened packs of each of MET-6602, AMX-2417, OME-7731, SER-5120,
  ATV-9054, APX-1188, LOS-4419, SAL-8140 and OME-7702. Tick Use fewer boxes, finish, and print.
- Right: one label for the box of 21 packs, with its kinds, its number and its barcode together. The
  brief asks for labeled boxes, and the ticket says that the label must be clear in print.
- Seen: on Letter and on A4, sheet 1 has only the page's heading. Sheet 2 has the label, with no
  barcode and no return number. Sheet 3 has the barcode, with no kind or handling line. A joined label
  first splits at 8 lines on Letter and 9 on A4. Without the tick, a Disposal box of 11 lines split too.

**3. Picking another batch in a correction keeps an expiry that nobody typed.**

- Input: add 5 MET-6348, and let the page fill in 01/2027. Correct the line, pick MET-6602, and save.
- Right: the expiry becomes 07/2028, and the packs go to Restock for $17.45. README.md says that
  picking a batch fills in its expiry "unless you've typed one".
- Seen: it stays 01/2027, and five good packs are labeled "To be destroyed", for $0.00. The form and
  the line do say to check the pack.

**4. Credit the rest in full doesn't leave out a row that's wholly refused.**

- Input: begin note A on R-1042, and press Credit the rest in full. Type 9 under Refused for the
  9 APX-1188, and press it again.
- Right: none of that row is credited, since README.md says that it leaves out packs typed as refused.
  With 8 refused, it does go down to 1 credited.
- Seen: the row still has 9 credited for $430.92, beside the 9 refused. The note is then refused until
  that's cleared by hand, so nothing wrong is saved.

### For the owner to decide

These are gaps that README.md names, or that follow from its rules. I saw each one.

- **A killed browser loses a return that has labels.** I finished R-1043 and killed Chromium 10 s
  later. It then said "There's no return R-1043", with no warning.
- **Erased data lets packs earn twice.** I finished the last 3 APX-1188, and cleared the storage with
  the page open. Three more earned $143.64, under the same barcode, R-1043-1, with no warning. They
  also earn again if just that return is deleted from the saved text.
- **A clock that's set back restocks expired packs.** At June 1, 2026, 7 expired MET-6348 went to
  Restock for $21.98. There was no warning, though the saved returns were dated later than that.
- **Going back a version changes a finished return's boxes.** The version before Use fewer boxes showed
  the joined R-1043 as two boxes, and once it had saved, so did this one. An old tab that was merely
  left open did no harm, though README.md warns of it: it said "This browser won't save".
- **Credit the rest in full can make a false shortfall.** On R-1042, type 3 APX-1188 credited for
  $140.00, and press it. The count becomes 9 and the typed amount stays, so the other 6 are credited
  with nothing, and the return is Short by $290.92.
- **A note can credit packs that no delivery had.** Of 50 LOS-4415, 28 are matched. A note that also
  credits the other 22 with $110.88 is accepted, and the return is Settled, with that much Over.
- **Try saving again never works once another tab has saved.** The page goes on saying that the browser
  won't save, and takes more lines that it can't keep. It doesn't say there that a reload is the way on.
- **Two tabs that save at the same instant lose a line,** 4 times in 4. At 5 ms apart, none was lost.
- **README.md's question about Restock boxes is still open.** With the tick, 3 ATV-9054 and 10 LOS-4415
  go as two boxes. I agree that the brief requires that.
