# Reviews

## 2027-01-08, of 83021b9

I built the page and drove it in Chromium. Both bugs need a refused save and a second tab. I found none
while the browser saves normally.

What I tried, with nothing wrong:
- 6,600 random ticks, changes, dips and removals, with reloads, against a separate model of the wear,
  the record, doubts and "Try next". The ticket's cases 3 and 5.
- Double taps that land on a dialog's buttons, removing by keyboard, a phone, and the print layout.
- Records of 40, 300 and 2,000 lines. The last loads, or loses a line, in under 2 seconds.
- A frozen tab, and going Back to a cached page, after another tab has broken the strip.
- Storage that's blocked, erased under an open page or cut short, and full storage with one tab.

These runs of ticks begin with On a cool bench:
- *Flawless:* On time, Thin and level, Even shine, One even colour, Dry and hard, Smooth, Sharp snap.
- *Acrid:* Very late, One even colour, Soft or melting, Greasy, Bends, Burnt.

To *fill* storage, I wrote the longest text that would fit under another localStorage key. To *free* it,
I removed that key.

### Bug 1. After one refused save, a tab passes a bowl whose bad taste is saved

**Input.** On a first visit in tab A, choose White. Fill storage, tick On a cool bench, and free storage.
Open tab B, tick Acrid, and dip with Nothing. That's saved: B's record has strip 1 as Burnt, even after
a reload. Go back to A, and tick the rest of Flawless.

**Right answer.** The bowl isn't passed until a strip melts cleanly (README.md's rule 13). Rule 11 said
that when another tab saves, it's the unsaved work that's lost, so A should show B's slip.

**What it did.** A stayed on No. 0001 with no record, never asked for the melt, and said "Passed". Its
only notice was "Your changes couldn't be saved on this device.", which says nothing of missing
another tab's work, and it stayed although storage had room. Also:
- Reload A at that point, having just been told to break the strip. It shows No. 0002 as "still whole",
  with "Leave it on its paper, and keep your fingers off it." and no notice. Rule 1 says that wear
  that couldn't be saved is asked from memory.
- In place of Acrid and the dip, tick Flawless in B as far as "break it beside your ear". Tick On time
  in A. It calls the same strip "still whole", and says "Lift it by the paper, and look along it from
  the side." SPEC.md rules that out. Rule 1 excused only wear that couldn't be saved, and this was saved.

### Bug 2. An unsaved bad taste is lost with no notice if another tab has dipped

**Input.** On a first visit in tab A, choose White. Fill storage, tick Acrid, and dip with Nothing. The
record has strip 1 as Burnt. Free storage, open tab B, and dip there with Nothing. Reload A, and tick
Flawless.

**Right answer.** After the reload, the notice says that a bad taste may be missing (rule 11, and the
owner's settled point 8).

**What it did.** There was no notice of any kind, though the address ended in `#spoiled-1`. Strip 1 was
listed as "Not finished" with no melt, and the slip said "Passed" without asking for the melt.

### For the owner to decide

I saw each of these. They look deliberate, but could hurt her.

1. **She can be sent back to a remedy that has failed.** Tick On a cool bench, Late, Thin and level, Dull
   all over, One even colour, Soft or melting, Greasy, Bends, Can't tell. Dip with the remedy for Too
   little seed, and tick the same. Since the stamp is "Not certain", there's no "Try next". The slip
   says "Begin there" of Too little seed, which it also marks "Tried after strip 1".
2. **A bowl that tasted burnt can be called good to eat.** Acrid, dip, and tick Acrid with Oily or waxy
   for its melt. The finding says that it's "good for ganache, sauce or baking", and doesn't mention
   that strip 1 was burnt.
3. **A removal can change the margin, which the ticket rules out.** Acrid and dip, then dip after any
   strip that melts cleanly. Tick On a cool bench, Very late, Pale streaks, and remove strip 2. The
   causes stay, but the ring goes, and the strip turns from "still whole" to "broken and tasted". Her
   three answers become "From memory only", and she wasn't warned that the doubt would come back.
4. **Two removals can pass a burnt bowl that one can't.** With a Burnt strip 1 and a clean melt on strip
   2, remove strip 1 and then strip 2. Flawless passes untasted, though she has withdrawn the only clean
   melt. In the other order, strip 1 has to stay. This bears on the open question in README.md.
5. **A reload can show the last bowl's "Passed" for a new bowl.** Tick Flawless. With every save refused,
   dip with This is a new bowl, and tick On a cool bench, Very late, Pale streaks, which gives
   Overheating. After a reload the slip is No. 0001 and "Passed", with no notice that it's an old one.

## 2027-01-08, of f623201

A second review of the same code, in Chromium 156. I looked where the first didn't, and found one more
bug. I didn't try bugs 1 and 2 again, and the numbers here go on from that review's.

What I tried, with nothing wrong:
- Every way through a slip without changing an answer, on the released page: 33,956 for a new bowl, and
  54,906 after a Burnt strip. A separate model, which shares only the key's tables, agreed on the margin,
  the causes that remain, the stamp and "Passed". The ticket's cases 1, 2 and 4.
- Quitting the browser, a crashed tab, clearing the site's data under an open page, and going Back to
  a page that wasn't cached after another tab has changed the chocolate.
- The page in a subfolder, as index.html and with a query, each with refused saves and a reload.
- Slips printed to PDF, with ten causes or with a record that runs over two pages. Dark mode, forced
  colours, and windows down to 320 by 256 with the longest fresh-strip dialog.
- Holding Enter down on a box, Remove and New strip, the fresh-strip dialog open in two tabs, and a
  clock that's put back.

*Flawless* and *Acrid* are as above, and *Streaky* is On a cool bench, Late, Thin and level, Dull in
places, Pale streaks, Soft or melting, Greasy, Soft break, Gone at once.

### Bug 3. If the browser is killed, a broken strip is whole again and its bad taste is lost, with no notice

It needs just one tab, and no refused save.

**Input.** On a first visit, with a profile that's kept on disk, tick Acrid, a box every 3 seconds. Ten
seconds after Burnt, kill the whole browser (SIGKILL), as a crash or a forced quit would. Start it with
the same profile, and open the page. Then dip with Nothing, and tick Flawless.

**Right answer.** The slip comes back as she left it. Failing that, it asks from memory and says that a
bad taste may be missing, as it does when a slip is lost in other ways. SPEC.md says that she's never
asked to inspect a surface after being told to rub or break it, and README.md's rule 1 that a lost
slip's strip counts as used up. "When the slip can't be kept" has no exception for this.

**What it did.** In all three runs, the slip came back with only On a cool bench and Very late, and no
notice. It called the strip "still whole", and said "Look closely at the top, from end to end." of a
strip that she had rubbed, broken and tasted. After the dip, strip 1 was "Not finished" with no melt, and
Flawless said "Passed" without asking for the melt. Also:
- Dip with Nothing after Acrid, so that the record shows strip 1 as Burnt, and kill the browser 2 or 20
  seconds later. The line is gone, the slip is No. 0001 again, and Flawless passes untasted (rule 13).
- Dip twice, and 10 seconds later remove strip 1. Kill the browser 20 seconds after that. The line is back.

How much is lost depends on the timing. With a box every 10 seconds, only Burnt was lost. Nothing was
lost when the kill came 40 seconds or more after the last change, or when the browser was quit normally.

### For the owner to decide

I saw each of these too.

6. **"This is a new bowl" erases the record without saying so.** Acrid, dip with Nothing, and then dip
   with This is a new bowl, as a slip of the thumb might: it's the choice just above "I've dipped it".
   The dialog only says "This slip's answers will be cleared." The Burnt line, which Remove would refuse
   to take out, is gone for good, and Flawless passes untasted.
7. **The record doesn't show whether a strip passed.** Tick Fridge or damp air, Thin and level, Even
   shine, One even colour, Dry and hard, Smooth, Sharp snap, Slow and creamy. The slip says "No fault
   seen", and not to use the bowl yet. Dip, and its line reads "Nothing wrong" and "No need", as a passed
   strip's does. Someone who reads the printed record could take the bowl for passed.
8. **After a strip that's started by accident, she can't record her remedy.** Streaky, and dip with
   Nothing by mistake. The finding and its remedies' steps can't be brought back, and the dialog now
   offers no remedy. So the one that she goes on to try is never marked, and can't steer "Try next".
9. **The released page doesn't open from a file.** site/dist/index.html says "This page doesn't run from
   a file. Put it on a web server." Any static host will do, but SPEC.md and README.md say "no server",
   and neither says that it needs hosting.
