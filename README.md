# Chocolate Test Strip Key

This web page helps you find out why a bowl of chocolate hasn't tempered. You dip one strip of baking
paper, let it set, and tick what you find on an inspection slip. The slip asks how the strip set and
looks, then how it feels, and only at the end how it snaps and melts, so that no check spoils the
evidence for a later one. When it's finished, it names the likely fault, tells you what to do with the
bowl now, and says whether the chocolate can be tempered again.

## Opening it

You need Stet, and Node 22.15 or later. Run `stet run --watch` in this folder, and open the address that
it prints, which is normally http://127.0.0.1:8080.

To share the page, run `stet release`, which writes it to site/dist. **A release has to be hosted, and
doesn't open from a file.** Any static host will do, since the page has no server of its own and keeps
your slip in your browser.

## One strip, from start to finish

Suppose that your milk chocolate has set slowly, and looks dull and streaked. On your first visit, the
margin lists ten possible causes. Choose **Milk**, and tick these boxes as the questions come. Each
tick rules some causes through, and a wide window shows the answer that did it.

| The slip asks | You tick | The margin then says |
|-|-|-|
| Where did the strip set? | On a cool bench | 8 of 10 left |
| How soon did it lose its wet look? | Late | 5 of 10 left |
| How does the coat lie? | Thin and level | 3 of 10 left |
| How does it take the light? | Dull all over | 2 of 10 left |
| Are there any marks on it? | Pale streaks | 1 of 10 left |

The slip needs no more checks, so your strip is "still whole". Its finding is **Too little seed**, and
its stamp answers "Temper again?" with **Yes**. It tells you what to do with the bowl now:

1. Bring the bowl to 29–30 °C (84–86 °F).
2. Stir in finely grated tempered chocolate, about 10 g for every 500 g.
3. Keep stirring until it's smooth, and then dip a fresh strip.

When you've done that, press **Test a fresh strip**, choose **Remedy for Too little seed**, and press
**I've dipped it**. You get a blank slip, No. 0002, with strip 1 listed at its foot under "This bowl".

You can tick another box to change an answer, print a finished slip, or press **New strip** at any time.

## What is proved, and what is only tested

Stet proves that the functions behind the page keep these promises, whatever you tick:

- You're never asked to inspect a surface after being told to rub or break it.
- "Can't tell" eliminates nothing, the finding names every cause that remains, and changing an answer
  clears only the answers after it.
- A bowl is never stamped "No" unless you tasted something wrong, and never passed with a defect ticked.
- Once the record has a strip that tasted wrong, the bowl isn't passed until a later one melts cleanly.

It's only tested that those functions get the box that you picked, and that the page shows what they
decide in the right words. So is keeping the slip through reloads, second tabs, full storage and a
killed browser, and so are the remedies, temperatures, drawings and layout.

The proofs take as given the key, which is the table of the signs that each cause can show. It's common
kitchen knowledge, and hasn't been tried against real strips.

## The rules

A *bad taste* is a melt of "Oily or waxy", "Gritty" or "Burnt", and a *clean melt* is "Slow and creamy"
or "Gone at once". The *ruinous* causes can't be tempered again: Stray fat or oil, Moisture in the bowl
and Scorching. A cause *stands* until it's ruled through in the margin. The *record* is the list of the
bowl's earlier strips. A dagger (†) marks what the owner has settled.

### The questions

1. **You're never asked to inspect a surface after being told to rub or break it.** The strip counts as
   rubbed, broken or tasted as soon as that instruction is shown. If you go back, you can make that check
   again, but the earlier ones say "From memory only".
   - *Proved:* answers are taken in the order of the checks. Once the rub, the snap or the melt has been
     shown, every earlier check is from memory, whatever is ticked next. The first time through, none is.
   - *Proved:* no tick, removal or choice of chocolate mends the strip. The page starts a fresh one only
     when a button sends "I've dipped it", and it saves in just one place. That relies on Stet's
     experimental model of a page.
   - *Tested:* the dialog's buttons show the words that they send, and saving never mends a strip.
2. **A cause stands just when the key lets it show every sign that's ticked, so "Can't tell" eliminates
   nothing.** *Proved,* and so is that "Can't tell" leaves standing every cause that any other answer to
   that check would.
   - *Proved* of the key: every cause can show some sign at each check, none hides behind another, and
     the melt tastes wrong just for the ruinous ones.
   - *Tested:* each cause can be the sole finding. The key's 330 cells match a copy in key.tests, which
     catches a cell that changes by accident, but not one that was wrong from the start.
3. **Changing an answer clears only the answers after it.** *Proved,* and so is that ticking the same box
   again changes nothing. *Tested:* a cleared answer is marked "ticked before", which rules nothing out.
4. **A strip that may have been chilled tells less,** since cold makes any chocolate firm. That's a strip
   from "Fridge or damp air", which is one box†, or with "Can't tell" at the first question†. More of these
   get broken, and Too little seed and Overheating may remain together†.
   - *Proved:* "Dry and hard", "Smooth" and "Sharp snap" are then never held against Too little seed,
     Overheating or Stray fat or oil, and each is in the finding unless another answer rules it out.
   - *Tested:* those answers count as usual after the other two places. A chilled strip's finding has a
     caution about the fridge, unless it's stamped "No".
5. **A check that wouldn't help choose a cause is skipped,** so the strip may survive.
   - *Proved:* a check is needed just when one of its answers would rule out one standing cause and keep
     another. But the melt is always needed while a ruinous cause stands, and the setting time only after
     "On a cool bench", since a fridge or a warm spot would skew it.
   - *Proved:* the needed checks are asked in order, and no tick or change makes the slip miss one. A
     check is only called no help if it couldn't tell apart the causes that would be named at that point.
   - *Proved:* once no cause fits, the slip stops† and marks the rest "Not asked". A tick may be wrong, and
     you need the strip to look again.
   - Rules 13 and 14 add the melt, even if no cause fits. It's *tested* that nothing else does.

### The finding

6. **The finding names every cause that stands.** If none does, it says so, names those below, and lists
   the answers against each.
   - *Proved:* while any cause stands, the finding is exactly those, in the margin's order. What's listed
     against a cause is just the answers that rule it out.
   - *Proved:* a bad taste outranks the other answers†, so only the ruinous cause with that taste is named.
     If another answer doesn't fit it, you're to taste a fresh strip first (but see rule 13). *Tested:*
     its words say that it won't temper again.
   - *Proved:* with no cause standing and no bad taste, it names the causes with the fewest answers
     against them, and the best of those that fit your last answer. "Can't tell" at the melt doesn't count
     as the last.
7. **The stamp agrees with the causes.** *Proved:* it's "No" just when only ruinous causes stand and the
   strip tasted bad. It's "Yes" or "No need" just when causes stand and none is ruinous. Otherwise it's
   "Not certain". Rule 13 makes two exceptions.
8. **A good bowl isn't lightly written off.** *Proved:* a slip only ends with a ruinous cause standing if
   the melt was asked and wasn't clean. Unless you've tasted that very fault, you're told to keep the bowl
   and taste a fresh strip before you follow its remedy. That's said at the top of the finding if only
   ruinous causes stand, and otherwise as the remedy's first step.
9. **A bad bowl isn't passed.** *Proved:* "Nothing wrong" stands just when no defect is ticked. The slip
   says "Passed", "The chocolate is in temper" and "Use it now." just when that cause stands alone, the
   strip can't have been chilled, and no earlier bad taste is still in question (rule 13). *Tested:*
   otherwise it says "No fault seen" at best, and to wait until a fresh strip has passed.
10. **A check is suggested for a fresh strip only if it could help.** *Proved:* the suggestions are exactly
    the checks where you ticked "Can't tell" and that, on a strip from the bench, could rule out one
    standing cause and keep another. They're in the order of the checks.

### The bowl

11. **"This bowl" lists the earlier strips, oldest first,** with each finding as it was shown.
    - *Proved:* a fresh strip adds one line, with the strip's number, the causes and the stamp (or "Not
      finished"), any melt, even "Can't tell", and what you did next. "This is a new bowl" empties the
      record, and no tick or choice of chocolate alters it.
    - *Proved:* a line says "Nothing wrong (passed)" just when its slip said "Passed" as you dipped, and
      "Nothing wrong (not passed)" for any other finished slip that named that cause alone.
    - *Proved:* you can say that you tried a remedy just for a named fault that isn't ruinous. *Tested:* if
      another tab withdraws that finding while its remedy is picked, Nothing is picked.
    - *Tested:* the record is printed, and the strip numbers go on from bowl to bowl. With no lines, "This
      bowl" is hidden, unless it has a lost record to report.
12. **A remedy that has failed is marked as tried.**
    - *Proved:* it counts as tried until a strip goes into the record as "Passed" or you temper the bowl
      again, and its mark gives the latest strip that it followed.
    - *Proved:* "Try next" appears just when a finding stamped "Yes" names a tried cause, and doesn't name
      "Nothing wrong". It gives the remedy for the first untried cause, or if there's none, says to temper
      again. *Tested:* the curve's heading then drops its "If that fails".
    - Without "Try next", a finding with several causes says how to work through them. *Proved:* it says
      "Begin there" just when none is marked as tried, and otherwise "Skip any remedy that you've already
      tried." When that paragraph is shown is only *tested*.
13. **A bad taste follows the bowl.** The bowl is *in doubt* just when the latest melt that you could judge
    in its record was bad, and the slip then always ends with the melt. That's *proved*, and so are these:
    - No slip says "Passed" or "Use it now.", or is stamped "Yes" or "No need", until a later strip has
      melted cleanly. A clean melt, or a different bad taste, is judged as if there were no doubt.
    - The same bad taste is stamped "No", without the advice to taste a fresh strip. (It's only *tested*
      that the headline drops its advice too, and says which strip tasted the same.)
    - "Can't tell" at the melt is stamped "Not certain", and nothing under "Afterwards" says "unharmed" or
      "can be tempered again". (It's only *tested* that there's a warning, that a cause which isn't ruinous
      says "Not known until a strip melts cleanly.", that none says that the bowl may be fine, and that
      the causes are those of a slip that stopped before the melt.)
    - Earlier strips never rule a cause out or bring one back. The same ticks name the same causes.
14. **A bad taste can't be lost by changing an earlier answer.**
    - *Proved:* that slip too always ends with the melt, and until you answer it again, the cleared taste
      goes into the record. Any new answer replaces it, even "Can't tell"†, and the strip may then pass.
    - *Tested:* tasting it again on the same strip doesn't count as a second strip's taste. Changing the
      melt itself corrects a bad taste, and doesn't count as clearing it. A clean melt that's been cleared
      doesn't go into the record, so it ends no doubt.
15. **"Remove" takes out only the line that you named, and never ends a doubt†.**
    - *Proved:* a line is removed only after "Remove it" on a question that gives its number. One line with
      that number and those words goes, or none if it has already gone, and the rest are unchanged. This
      slip keeps its number, its ticks and the causes that stand.
    - *Proved:* a removal is refused just when it would end a doubt, so only a line that tasted wrong is
      ever refused. Unless the record is lost, only a clean melt in the record or a new bowl ends one.
    - *Tested:* each button names its own line, says why if it has to stay, and isn't printed. Tried
      remedies and any doubt go by the lines that are left, so removing a clean melt can bring a doubt
      back, and a finished slip then asks for the melt. If another tab changes the record meanwhile, no
      other line goes. If the line goes while its question is open, neither answer does anything.

### Keeping the slip

These rules are only *tested*, except where they say otherwise.

16. **The slip and its record outlast a reload or a killed browser, and are the same in every tab.** After
    a kill, they're back within two seconds of reopening. A slip that an older page saved keeps its ticks
    and its record, and is judged by today's key. So it may go on to a further check, or mark one that it
    missed "Not asked". A setting time that it already has after "Can't tell" still counts.
17. **If a slip is lost, its strip counts as used up.** A slip that can't be read, or is erased while the
    page is open, loses its ticks, its kind of chocolate, its record and so any doubt. A notice says so until
    you start a fresh strip, and "This bowl" says so until you start a new bowl. *Proved:* an unreadable
    slip is replaced by one that asks everything but the melt from memory. *Checked on every read:* the
    answers are in order, and the strip is at least as spoiled as they imply.
18. **If the browser refuses to save, the page says so and carries on,** and saves at the next change for
    which there's room. Until then, a reload or another tab's save drops the unsaved ticks, strips and
    removals, and the saved slip is shown. A needless warning is better than a missing one†, so:
    - If the dropped work had spoiled the saved strip, or an unsaved one after it, the strip is asked from
      memory, with a notice. A fresh strip from another tab is whole.
    - If it had a bad taste, the notice says that one may be missing, even if you had since changed that
      answer or tasted a clean melt. The notice outlasts a reload, and goes with your next fresh strip.
      Until then, even a fresh strip from another tab is asked from memory.
    - To remember this through a reload, the tab marks its address with the saved strip's number. An
      address that ends in `#spoiled-3` has strips 1 to 3 asked from memory, and one that ends in
      `#bad-taste-3` brings the notice on any strip, even if it comes from a bookmark or a link.

## Limits

Stet's pages are experimental, and this one has only been tried in Chromium. The key assumes one fault at
a time. If your chocolate's packet gives other temperatures, go by those.

These can happen in ordinary use:

- A bowl that tasted burnt is called good for ganache, sauce or baking if its next strip tastes oily.
- A removal that brings a doubt back gives no warning. The strip then counts as tasted, even if it's
  whole, so it's asked from memory, and the margin's rings go until the slip ends again.
- Removing a bad taste, and then the clean melt that ended its doubt, lets the bowl pass untasted.
- "This is a new bowl" erases even a bad taste from the record, and the dialog doesn't say so.
- After a strip that's started by accident, the last finding can't be brought back, and the remedy that
  you then try can't be recorded.

These come from what the browser keeps:

- Storage that's erased while the page is closed looks like a first visit†. A slip that's been edited by
  hand is believed if it passes rule 17's checks.
- A killed browser can lose its last two seconds of changes. It may show an older slip for a moment as it
  reopens, and a tick in that moment is lost. If its storage was full until shortly before the kill, it
  can come back full, and then stays on the older slip with no notice.
- A dropped bad taste brings only the notice, and not the doubt†, so the bowl can then pass untasted.
- Other tabs know nothing of unsaved work, and a new one doesn't ask from memory just because the browser
  can't save†. So if a tab with such work is closed or killed, and the page is opened without the
  address's mark, there's no notice.
- A reload forgets unsaved wear once you've started a fresh strip. If a new bowl couldn't be saved, a
  reload can show the last bowl's "Passed" with no notice.
- Two tabs that save within a few milliseconds of each other can lose one of the changes.
- A tab that still has an older version of the page open should be reloaded. Once this version has saved,
  that tab may say that its slip is lost, and what you tick there then reaches no other.

## The code

    stet test            # runs the tests, a few of them in Chromium
    stet test --scripts  # also kills a real Chromium, by the script in test/
    stet prove           # proves the claims

The code is in site/src. Each module imports only those that come before it here, so you can read them in
this order. The first two rows have no state, and hold all the claims but those in `app`.

| Part | Modules |
|-|-|
| The knowledge | `causes`, `checks`, `signs`, `key`, `chocolate` |
| The rules and their words | `evidence` (what stands, and what to ask), `doubt`, `finding`, `remedies`, `record` (its lines), `advice` (what to try next), `slip`, `outcome` (what a slip puts in the record), `wording`, `saved_state` (all that's saved, and each change to it) |
| The state | `unsaved_work` (the warnings of rule 18), `bench` (saving, and other tabs) |
| The drawings | `surface`, `swatch`, `specimen`, `curve` |
| The views | `particulars`, `tick_box`, `questions`, `margin`, `fresh_strip`, `report`, `remove_line`, `this_bowl`, `app` |

A module's tests are in the .tests file of the same name. Besides those, older_saves.tests has the slips
that older pages saved, helpers.tests the shared steps and runs of ticks, and deeds.tests the steps of the
random runs. Spec functions, claims, the tests' plain models and the second key in key.tests copy the code
on purpose, so don't merge them with what they check.

The page uses Stet's look, icons, dialog and relative time, and extra/data_table for the record. It
leaves out toasts, since a new slip and a removal both ask first, and tooltips, since every hint is
printed.
