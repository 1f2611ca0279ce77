# Chocolate Test Strip Key

An inspection slip that finds a tempering fault from one test strip. It asks how the strip set and
looks, then how it feels, and only at the end how it snaps and melts.

Choose your chocolate, and tick what you find. Causes are ruled through in the margin, and a wide
window shows the answer that did it. The finished slip names the likely fault, says what to do with
the bowl now, and is stamped with whether the chocolate can be tempered again. Tick another box to
change an answer, or press **New strip** to say what you did to the bowl and start again. The slip
lists the bowl's earlier strips at its foot, and **Remove** takes out a line that's there by mistake.
The slip is kept in your browser, and can be printed.

It's written in Stet, whose pages are experimental, and has only been tried in Chromium. It has no
server of its own, and any static host will do. These need Node 22.15 or later:

    stet run --watch     # serves the page
    stet test            # runs the tests, a few of them in Chromium
    stet test --scripts  # also kills a real Chromium, to see what it has kept
    stet prove           # proves the claims
    stet release         # writes the site to site/dist

## What the owner has settled

1. **"Can't tell" at the first question allows for a fridge** (rule 7), though it breaks more strips.
2. **Once no cause fits, the slip stops** (rule 8). A tick may be wrong, and you need the strip to
   look again. It only goes on to the melt after an earlier bad taste (rules 13 and 14).
3. **A bad taste outranks the other answers** (rule 9).
4. **A browser that can't save doesn't make every new tab ask from memory,** and storage that's erased
   while the page is closed looks like a first visit (rule 1).
5. **"Fridge or damp air" is one box,** so a strip from damp air gets the allowance for cold too.
6. **Too little seed and Overheating may remain together** after a chilled strip.
7. **"Can't tell" replaces a cleared bad taste,** since it answers the melt again (rule 14). So a strip
   that once tasted burnt can pass if its other ticks are changed to flawless.
8. **A doubt that the browser refused to save doesn't outlast a reload.** The slip only warns that a
   bad taste may be missing (see "When the slip can't be kept").
9. **A removal never ends a doubt** (rule 15). One more tasted strip costs less than a spoiled batch.
10. **A needless warning is better than a missing one** (rule 17).

## The rules, and what's proved

The proofs are about the functions behind the page, and about when the page may change what's saved.
Three things are only tested, for every rule: that those functions get the box or choice that you
picked, that the page shows what they decide in the right words, and that the slip is kept across
reloads and shared between tabs (rules 16 and 17).

A *bad taste* is a melt of "Oily or waxy", "Gritty" or "Burnt", and a *clean melt* is "Slow and creamy"
or "Gone at once". The *ruinous* causes can't be tempered again: Stray fat or oil, Moisture in the bowl
and Scorching. A cause *stands* until it's ruled through. The *stamp* answers "Temper again?"

1. **You're never asked to inspect a surface after being told to rub or break it.** If you go back,
   the earlier checks are asked from memory. *Proved:* answers are only taken in the order of the
   checks, and once the rub, the snap or the melt has been shown, every earlier check says "From
   memory only" in place of its instruction, whatever is ticked next. The first time through, no
   check is asked from memory.
   - **Only "I've dipped it" gives you a whole strip again.** *Proved:* no tick, removal or choice of
     chocolate does. The page starts a fresh strip only when a reply button sends "I've dipped it",
     and it saves in just one place. That relies on Stet's experimental model of a page. *Tested:* that
     those buttons are in the dialog and show the words that they send, and that saving never mends
     a strip.
   - **If a slip is lost, its strip counts as used up.** *Proved:* a saved slip that can't be read is
     replaced by one that asks everything but the melt from memory. *Checked on every read:* that the
     answers are in order, and that the strip is at least as spoiled as they imply. *Tested:*
     which saves are refused as unreadable, and that the page notices a slip that's erased while it's
     open, or a spoiled strip that couldn't be saved.
2. **"Can't tell" eliminates nothing.** *Proved,* and so are these: with your other ticks the same,
   it leaves standing every cause that any other answer to that check would, and a cause stands
   exactly when the key says that it can show every sign that's ticked.
3. **If several causes remain, the slip shows them all.** *Proved:* while any cause stands, the
   finding is exactly those that do, in the margin's order.
4. **Changing an answer clears only the answers after it.** *Proved,* and ticking the same box again
   changes nothing.
5. **The stamp agrees with the causes.** *Proved:* it's "No" just when only ruinous causes remain and
   the strip tasted bad. It's "Yes" or "No need" just when causes remain and none is ruinous. Otherwise
   it's "Not certain". Rule 13 makes two exceptions after an earlier strip's bad taste: the same taste
   again is always "No", and "Can't tell" at the melt is always "Not certain".
6. **A good bowl isn't lightly written off, nor a bad one passed.** If only ruinous causes remain
   and you couldn't judge the melt, the slip names them all, but says to keep the bowl and taste a
   fresh strip before you follow their remedies. *Proved:* the stamp is never "No" unless you tasted
   something wrong. A slip only ends with a ruinous cause standing if the melt was asked and wasn't
   clean. "Nothing wrong" stands just when no defect is ticked.
   - *Proved:* the slip says "Use it now." just when "Nothing wrong" stands alone, the strip can't have
     been chilled (rule 7), and no earlier bad taste is still in question (rule 13). It says "Passed"
     and "The chocolate is in temper" just then too. *Tested:* otherwise "Nothing wrong" is never
     captioned better than "No fault seen", and says to wait until a fresh strip has passed.
   - *Proved:* a remedy for a ruinous cause begins by telling you to keep the bowl and taste a fresh
     strip, unless you've tasted that very fault, or the finding already gives that advice at its top.
7. **A strip that may have been chilled tells less,** since cold makes any chocolate firm. After
   "Fridge or damp air", or "Can't tell" at the first question, "Dry and hard", "Smooth" and "Sharp
   snap" rule out none of Too little seed, Overheating and Stray fat or oil, so more strips get
   broken. *Proved:* those answers are then never held against those causes, and each is in the
   finding unless another answer rules it out. *Tested:* that they count as usual after the other two
   places, and that the finding has the caution about the fridge unless it's stamped "No".
8. **A check that wouldn't help choose a cause is skipped,** so the strip may survive. *Proved:* a
   check is needed just when one of its answers would rule out one remaining cause and keep another.
   There are two exceptions: the melt is always needed while a ruinous cause stands, and the setting
   time is only needed after "On a cool bench".
   - *Proved:* the slip asks the needed checks in order, and no tick or change makes it miss one. A
     slip that was saved under an older key may already have missed one.
   - *Proved:* a check is only called no help if it couldn't tell apart the causes that would be named
     at that point. Once no cause fits, the rest are marked "Not asked".
   - Rules 13 and 14 add the melt, even if no cause fits. That an unneeded melt is asked at no other
     time is only *tested*.
9. **If no cause fits, a bad taste counts most, and otherwise the nearest causes are named.** What's
   listed against a cause is *proved* to be just the answers that rule it out.
   - *Proved:* after a bad taste, the finding names only the ruinous cause with that taste, and the
     stamp is never "Yes" or "No need". If another answer doesn't fit that cause, the stamp is "Not
     certain" and you're to taste a fresh strip first, unless an earlier one tasted the same (rule 13).
     *Tested:* that its words say it won't temper again.
   - *Proved:* without a bad taste, the finding names the causes with the fewest answers against them.
     It also names the best of those that fit your last answer, so that answer is never ignored.
     "Can't tell" at the melt doesn't count as the last.
10. **A check is suggested for a fresh strip only if it could help.** *Proved:* the suggestions are
    exactly the checks where you ticked "Can't tell" and that, on a strip from the bench, could rule
    out one remaining cause and keep another. They're in the order of the checks.
11. **"This bowl" lists the earlier strips, oldest first.** *Proved:* a fresh strip adds one line,
    with the strip's number, the causes named and the stamp (or "Not finished"), any melt, and what
    you did next. "This is a new bowl" empties the record, and no tick or choice of chocolate alters
    it. A remedy is offered just for a fault that the finding names and that doesn't ruin the
    chocolate. *Tested:* that the record is saved and printed, and that the strip numbers go on.
    The record can be lost: see "When the slip can't be kept".
    - **The record calls a strip passed just when its slip said "Passed".** *Proved:* a line's Finding
      is "Nothing wrong (passed)" just when its slip said "Passed" as you dipped, and "Nothing wrong
      (not passed)" for any other finished slip that named that cause alone. *Tested:* that lines which
      older pages saved read the same way.
12. **A remedy that has failed is marked as tried.** *Proved:* it counts as tried until a strip goes
    into the record as "Passed" or you temper the bowl again, and its mark gives the latest strip that
    it followed. "Try next" gives the remedy for the first untried cause, or if there's none, says to
    temper again. It appears just when a finding stamped "Yes" names a tried cause and doesn't name
    "Nothing wrong".
    - Without "Try next", a finding with several causes says how to work through them. *Proved:* that
      paragraph says "Begin there" just when none of them is marked as tried, and otherwise "Skip any
      remedy that you've already tried." When it's shown is only *tested*.
    - *Tested:* when "Try next" says to temper again, the curve is headed "Temper it again from the
      start", without "If that fails".
13. **A bad taste follows the bowl.** *Proved:* once the record has a strip that tasted wrong, no slip
    says "Passed" or "Use it now.", or is stamped "Yes" or "No need", until a later strip has melted
    cleanly. The bowl is *in doubt* just when the latest melt that you could judge in its record was
    bad, and the slip then always ends with the melt.
    - *Proved:* a clean melt, or another bad taste, is judged as if there were no doubt.
    - *Proved:* the same bad taste is stamped "No", without the advice to taste a fresh strip.
      *Tested:* that the headline drops its advice too, and says which strip tasted the same.
    - *Proved:* after "Can't tell" the stamp is "Not certain", and nothing under "Afterwards" says
      "unharmed" or "can be tempered again". *Tested:* the warning, the rest of the finding's words,
      and that the causes are those of a slip that stopped before the melt.
    - **Earlier strips never rule a cause out or bring one back.** *Proved:* the same ticks name the
      same causes whatever the record holds, and the causes that stand go by the ticks alone (rule 2).
14. **A bad taste can't be lost by changing an earlier answer.** *Proved:* that slip too always ends
    with the melt. Until you answer it again, the cleared taste goes into the record as that strip's
    melt. Any new answer to the melt replaces it, even "Can't tell", and the strip may then pass.
    *Tested:* that tasting it again on the same strip doesn't count as a second strip's taste.
15. **"Remove" takes out only the line that you named.** *Proved:* the page removes a line only after
    "Remove it" on a question that gives its number. One line with that number and those words goes,
    or none if it has already gone, and the rest keep their numbers, words and order. This slip keeps
    its number, its ticks and the causes that stand in its margin. *Tested:* that each button names
    its own line, that the line stays gone after a reload, that tried remedies and any doubt go by the
    lines that are left, and that no other line goes when a second tab changes the record meanwhile.
    - **A removal never ends a doubt** (rule 13). *Proved:* a removal is refused just when it would
      end one, so only a line that tasted wrong is ever refused. Unless the record is lost, a doubt
      ends only when a clean melt goes into the record, or you start a new bowl. *Tested:* that the
      line's "Remove" says why it has to stay.
    - Removing a clean melt can bring a doubt back. A slip that had ended without the melt then asks
      for it (*tested*). Its strip counts as tasted, and the margin's rings go until it ends again.
    - With no lines left, "This bowl" is hidden, unless it has a lost record to report. That's
      *tested*, and so is that the buttons aren't printed.
16. **What's saved outlasts a killed browser.** Within two seconds of reopening, the slip is as you left
    it, if your last change came two seconds or more before the kill. That's only *tested*, by killing
    Chromium, and so is that a slip which an older page saved opens as it was.
17. **A saved slip outranks a tab's unsaved work.** When another tab saves, this one shows that slip,
    drops its own unsaved work, and saves its next change if there's room. All of this rule is only
    *tested*, with random runs of two tabs among the tests.
    - If the dropped work had spoiled that strip, or an unsaved one after it, it's asked from memory.
      A fresh strip from another tab is whole.
    - **An unsaved bad taste is never dropped in silence,** by a reload or for another tab's slip. The
      notice says that a bad taste may be missing, even if you had since changed that answer or tasted
      a clean melt. It outlasts a reload, and goes with your next fresh strip. Until then, even a fresh
      strip from another tab is asked from memory.

These proofs take the key's table as given. *Proved* of the table: every cause can show some sign at
each check, none hides behind another, and the melt tastes wrong just for the ruinous ones. Its 330
cells are *tested* against a copy in key.tests that's arranged by sign. That catches a cell that
changes by accident, but not one that was wrong from the start.

It's only tested that each cause can be the sole finding, and so are the "ticked before" reminders,
the remedies, temperatures, drawings and layout.

The key itself is common kitchen knowledge, and hasn't been tried against real strips. It assumes one
fault at a time. If your chocolate's packet gives other temperatures, go by those.

### When the slip can't be kept

Rules 1 and 11 to 17 depend on what the browser saves, and have these limits.

- **A slip that's unreadable or erased** loses its record, and so any doubt. Its notice says that the
  record is gone, and so does "This bowl" until you start a new bowl. There's no notice if it was erased
  while the page was closed. A slip that's been edited by hand is believed if it passes rule 1's checks.
- **A killed browser** can lose its last two seconds of changes. It may show an older slip for a moment
  as it reopens, and a tick in that moment is lost. If its storage was full until shortly before the
  kill, it can come back full, and then stays on the older slip with no notice.
- **If the browser refuses to save,** the page says so, and a reload or another tab's save undoes the
  unsaved ticks, strips and removals. A dropped bad taste only brings the notice, so the bowl can then
  pass untasted. Other tabs know nothing of unsaved work.
- **That notice depends on the tab.** It adds `#spoiled-` or `#bad-taste-` and the saved strip's number
  to its address. If the tab is closed or killed, and the page is opened without that mark, there's no
  notice. A reload also forgets unsaved wear once you've started a fresh strip.
- **Two tabs that save within a few milliseconds** of each other can lose one of the changes.
- **A tab that still has an older version of the page open** should be reloaded. Once this version has
  saved, that tab says that its slip is lost, and what you tick there reaches no other.

### Other limits

The owner has left these as they are. REVIEWS.md has the ticks for each, as points 2 to 6, 8 and 9.

- A bowl that tasted burnt is called good for ganache, sauce or baking if its next strip tastes oily.
- A removal that brings a doubt back gives no warning. It can take the margin's rings away, and have a
  whole strip asked from memory.
- Removing a bad taste, and then the clean melt that ended its doubt, lets the bowl pass untasted.
- If a new bowl couldn't be saved, a reload can show the last bowl's "Passed" with no notice.
- "This is a new bowl" erases the record, even a bad taste, and the dialog doesn't say so.
- After a strip that's started by accident, the last finding can't be brought back, and the remedy that
  you then try can't be recorded.
- The released page doesn't open from a file. It has to be hosted.

## Where the brief was silent

- The setting time is only asked for after a cool bench, since a fridge or a warm spot would skew it.
- The strip counts as rubbed or broken as soon as that instruction is shown. The furthest check that
  you reached can be made again, but none before it that it would have spoiled.
- A cleared answer is marked "ticked before", as the evidence may be gone. That rules nothing out.
- A saved slip keeps its ticks, and is judged by today's key. So it may go on to a further check, or
  mark an earlier one "Not asked". A setting time that it already has after "Can't tell" still counts.
- If the saved slip can't be read, or is erased while the page is open, its ticks and the kind of
  chocolate are lost. The slip says so until you start a new strip.
- The record keeps each finding as it was shown, and lists "Can't tell" as a melt.
- Changing the melt itself corrects a bad taste, and doesn't count as clearing it. A clean melt that's
  been cleared doesn't go into the record, so it doesn't end a doubt.
- While a doubt stays, "Afterwards" says "Not known until a strip melts cleanly.", and Room too warm
  and Condensation don't say that the bowl may be fine.
- If another tab withdraws a finding while its remedy is picked in the dialog, Nothing is picked.
- If a line goes while its question is open, the question stays, and neither answer does anything.
- A bookmark or link that ends in `#spoiled-3` has strips 1 to 3 asked from memory. One that ends in
  `#bad-taste-3` brings the notice on any strip.
- The checks that are suggested for a fresh strip suppose that it will set on the bench.
- If the answers rule out every cause, the slip says so, and lists what's against each that it names.

## The code

It's all in site/src, apart from the script in test/ that kills the browser.

| | |
|-|-|
| The knowledge | `causes`, `checks`, `signs`, `key`, `chocolate`, `wording`, `remedies` |
| The rules | `evidence`, `doubt`, `finding`, `record`, `advice`, `slip`, `outcome`, `saved_state` |
| The state | `bench`, `unsaved_work` |
| The views | `app`, `particulars`, `questions`, `tick_box`, `margin`, `report`, `this_bowl`, `fresh_strip`, `remove_line` |
| The drawings | `surface`, `swatch`, `specimen`, `curve` |

The page uses Stet's look, icons, dialog and relative time, and extra/data_table for the record. It
leaves out toasts, since a new slip and a removal both ask first, and tooltips, since
every hint is printed.
