# Reviews

Bugs 1, 2, 3, 5 and 6 below have since been dealt with, and README.md has the rules that now hold.
Bugs 4 and 7 are still open.

## 2027-01-08, of commit 9bf11cb

I drove the built page in Chromium: editing pinned and handed-out lots, revaluing, double clicks, Undo,
two tabs, copies whole and cut short, full storage, printing, values of £0 and £1,000,000,000, and
3,000 stamps, where no step took more than 8 s. I also drew oddly quoted lists to revalue, and drew
evenings of pins, hand-outs, payments, reruns and revaluing among copies that are just alike.
I found no fault in Revalue, the cash or any proved rule.

Below, semicolons separate the lines of a list. Members is `Ann, 50; Ben, 50`, with no gaps, unless it says otherwise.

### Bugs, worst first

**1. If a copy is retyped to another copy's old value, hand-outs and pins change stamps without a word.**

- Input: Stamps is `A, 1d, fine, 4; A, 1d, fine, 8; B, 1d, fine, 4`. Hand out both slips, so that Ann
  holds line 2 and Ben the others, and nobody owes anything. In Edit lists, double each value, to
  `A, 1d, fine, 8; A, 1d, fine, 16; B, 1d, fine, 8`.
- Right answer: the edit is refused. README.md says that there's no telling which copy is out "if it's
  revalued while another in the same condition is revalued", and that a handed-out lot never changes
  hands. With `8.01` on line 1 it is refused. Revalue at 200 leaves Ann with line 2, and nobody owing.
- What it did: it accepted the edit. Line 1 is "handed out to Ann" and line 2 "to Ben", and
  **Ben is asked to pay Ann £8.00** that he doesn't owe.
- Pins go the same way. With line 2 pinned to Ann and nothing handed out, that edit pins line 1 to her
  and gives line 2 to Ben. README.md says that a pin waits when two such copies "are both retyped in one edit".
- So do pairs, even with their labels unchanged. Pin pair X2 of `A, 1d, fine, 2, pair X1; A, 2d, fine,
  2, pair X1; A, 1d, fine, 4, pair X2; A, 2d, fine, 4, pair X2; B, 1d, fine, 8` to Ann, and double the
  four As. The pin moves to pair X1, though a pair "keeps its pin if it keeps its label, set and one of its stamps".
- README.md does allow for two copies that swap values, but none of these edits is a swap.

**2. Retyping one of two copies that are just alike moves the pin to the other.**

- Input: in the sample, lines 99 and 101 of Stamps are both `St Orrin 1953 Stars, 3c, fine used, 1.30`.
  On Every lot, pin the second to Dev. Then change the first, on line 99, to `13.00`.
- Right answer: the pin stays on line 101, which wasn't touched, or it waits and the page says so.
  README.md allows only those two.
- What it did: the £13.00 copy is "Pinned to Dev", and the copy that he was promised goes to Agnes,
  with no warning. The reverse happens too: pin the first and retype it, and the pin goes to the second.

**3. Undo can't always bring the work back, although the page promises that it can.**

README.md says "Any change can be undone until you reload". The right answer in both cases is to get
the work back, or else not to have been promised it.

- Input: open the sample in two tabs. In the first, hand out Agnes's slip, tick a payment, and paste a
  new collection. It asks, and says "You can undo that until you reload". Choose Replace, and then
  Rerun in the second tab.
- What it did: Undo in the first tab is disabled, and in the second it only undoes the rerun. The old
  collection, its 33 hand-outs and its payment can't be brought back, with no reload.
- Input: in one tab, revalue the sample at 1. Tick 92 lots on the slips one by one, and untick 9.
- What it did: Undo stops after 100 steps, so the values as they were typed are lost.

**4. Deleting a spare copy can stop the pin on the one that's left.**

- Input: pin the second of those two Stars 3c to Dev, and delete line 99.
- Right answer: the pin holds, since it follows its lot "as other copies come and go". It does hold
  if the first of two such copies is pinned, whichever line is deleted.
- What it did: the copy is no longer pinned. The pin says "This lot has changed or left the list", and
  that it will hold "if it comes back as it was", while the lot is in the list just as it was.

### For the owner to decide

README.md allows each of these, or leaves it open, but they could hurt. I saw them all.

1. **A block can be separated by a typing slip.** Four stamps labelled `block A`, `block A`, `blok A` and
   `blok A` went to two members as two pairs. Likewise, two pairs that were both labelled `pair` became one block.
2. **A line such as `Sum, 100` under Members becomes a member,** and was given half the stamps.
3. **A mistyped gap gets no warning unless Sets is filled in.** With `1 d` for `1d`, the album says
   "The collection has no copy".
4. **A tab that's still on an earlier build wipes the record.** One Rerun there dropped every hand-out
   and payment, and the newer tab gave no warning and had nothing to undo.
5. **A browser that's killed loses its latest saves.** A slip handed out two seconds earlier was lost.
6. **New work replaces the old for good after a reload.** Open a copy doesn't ask first unless
   something is handed out or paid, however much has been typed.
7. **Take back in the editor isn't undone by Cancel and "Discard your changes".** The edit is dropped,
   but the lot is no longer marked as handed out, so a rerun is free to give it to someone else.
8. **Dear lots are judged one at a time.** With stakes of 6:1:1:1:1, two £100 stamps and four of £17,
   one member gets both and pays £39.20, with a warning. With five equal stakes and four £100 stamps,
   everything is left over, even stamps that would finish sets.
9. **A waiting pin isn't revalued.** Pin an £8 stamp, change its condition, revalue at 50, and change the
   condition back. The pin goes on waiting for a stamp of £8, and the stamp went to someone else.

## 2027-01-08, a second review, of commit 449e6f9

I drove the built page in Chromium, and looked where the review above didn't: edits of conditions and
names, the reasons, data that looks like headings, odd files and text, the spreadsheet, the keyboard,
the Back button, printing 100 sets, very large sets, and clubs built around a known best division.
About 50 random evenings of 30 steps each gave no error, and the same slips, cash and pins after a reload.
I found no fault in the cash or any proved rule. The code hasn't changed, so the four bugs above are still open.

The lists are written as above. Members is `Ann, 50; Ben, 50`, with no gaps, unless it says otherwise.

### Bugs, worst first

**5. Changing a handed-out stamp's condition can be accepted, and its holder is then given another copy.**

README.md says that an edit is refused if it would "remove a handed-out lot, change its stamps or their
conditions, or leave no telling which copy it is". So the right answer to both edits is to refuse them.
Unlike in bug 1, no value has to change.

- Input: Stamps is `A, 1d, very fine, 8; A, 1d, fine, 4; B, 1d, fine, 4`. Hand out Ben's slip, which has
  lines 2 and 3. Nobody owes anything. Mark both As down a grade, to `A, 1d, fine, 8; A, 1d, good, 4`.
- What it did: it accepted the edit. The £8 copy, which is still in the box, is "handed out to Ben". The
  one that he took home goes to Ann, and **Ben is asked to pay Ann £4.00** that he doesn't owe.
  Changing line 2 alone is refused.
- A pin goes the same way. With line 2 pinned to Ben and nothing handed out, that edit pins line 1 to him,
  though a pin should wait "if a single's condition changes".
- Input: Stamps is `A, 1d, fine, 4; A, 1d, fine, 4`. Hand out Ann's slip, which has line 1. Change just
  that line, to `A, 1d, superb, 9`.
- What it did: it accepted the edit, and moved the hand-out to line 2. Ben is given the stamp that Ann
  took home, and **is asked to pay her £2.50, when she owes him that.** The hand-out also moves with
  `A, 1d, superb, 4` or `A, 2d, fine, 9`, but `A, 1d, fine, 9` is refused.

**6. A first line of Gaps can be skipped as headings without a word, which costs its member a set.**

- Input: Stamps is `Christmas issue, Robin stamp, fine, 4; B, 1d, fine, 4`. Gaps is
  `Ben, Christmas issue, Robin stamp; Ann, Christmas issue, Robin stamp, Wren stamp`.
- Right answer: the Robin finishes Ben's set, as it does with a line of headings on top. Or else there's
  an error, since README.md says that "a line that could be misread stops the division". This line names
  a member, a set and a stamp that are all in the lists.
- What it did: it dropped Ben's line, with no error or warning. Ann gets the Robin, no set is finished,
  and the page says "0 contested lots".

**7. A reason can blame the cash limit for a lot that's well within it.** This one is slight.

- Input: Stamps is `A, 1d, fine, 1; A, 2d, fine, 20; B, 1d, fine, 1; C, 1d, fine, 1; D, 1d, fine, 23`. Gaps
  is `Ann, A, 1d, 2d; Ben, A, 1d, 2d; Ann, B, 1d; Ann, C, 1d`. Pin the D to Ben. Both are all square.
- Right answer: a reason for the A 1d that doesn't blame the limit, or that says that it counts the 2d
  too. README.md allows that blame "only if handing the lot to the rival, with nothing in return, would
  take the shares beyond it", and the 1d would cost Ben £1 of the £10.
- What it did: the A 1d says "Ben could finish the set, but that would break the cash limit".

### For the owner to decide

README.md allows each of these, or leaves it open, but they could hurt. I saw them all.

10. **A small edit can move many lots, and nothing says so.** In the sample, I ticked Agnes's first lot,
    and then retyped `Dev` as `DEV` in Members. That moved 24 of the 94 lots, so printed slips would be
    wrong. Rerun says how many lots it moved, but an edit doesn't.
11. **With 100 gaps in a set, the search can finish nothing.** Take five equal members, and five sets of
    100 stamps at £5. Everyone lacks them all, and in all but one set each also lacks a stamp that isn't
    in the collection. A set each would finish five, with no cash. Four searches each finished none.
    With 80 stamps to a set, they finished all five.
12. **Rerun keeps a worse answer.** On a club like that, with 500 more stamps that nobody needed, it went
    from five finished sets to two.
13. **A member whose condition is just `used` turns down a `good used` copy,** since that word alone
    means fine. The note says that they take "nothing below fine", which nobody typed.
14. **A note in the fifth column joins stamps.** With no headings, two singles of one set that both
    say `thin` there are accepted as a pair.
15. **Some large clubs are slow.** With 3,000 different stamps under one set's name, typing a character
    in Members froze the page for 6 s. With one lot handed out, changing a stake took 70 s, against
    10 s with 300 sets. With 1,000 stamps and 100 pins, opening the page took 84 s.
16. **Larger clubs do miss a cash limit that could be met,** with a warning. That was 1 of 12 clubs with
    six members and 18 lots of £50 to £1,000, and none of 12 with five members and 20 lots.
