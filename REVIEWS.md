# Reviews

## 2027-01-08, of 83021b9

I built the page and drove it in Chromium. Both bugs need a refused save and a second tab. I found none
while the browser saves normally.

What I tried, with nothing wrong:
- 6,600 random ticks, changes, dips and removals, with reloads, against a separate model of the wear,
  the record, doubts and "Try next". The ticket's cases 3 and 5.
- Double taps that land on a dialog's buttons, removing by keyboard, a phone, and the print layout.
- Records of 40, 300 and 2,000 lines. The last loads, or loses a line, in under 2 seconds.
- A frozen tab, and going Back to a cached page, after another tab has broken the strip.
- Storage that's blocked, erased under an open page or cut short, and full storage with one tab.

These runs of ticks begin with On a cool bench:
- *Flawless:* On time, Thin and level, Even shine, One even colour, Dry and hard, Smooth, Sharp snap.
- *Acrid:* Very late, One even colour, Soft or melting, Greasy, Bends, Burnt.

To *fill* storage, I wrote the longest text that would fit under another localStorage key. To *free* it,
I removed that key.

### Bug 1. After one refused save, a tab passes a bowl whose bad taste is saved

**Input.** On a first visit in tab A, choose White. Fill storage, tick On a cool bench, and free storage.
Open tab B, tick Acrid, and dip with Nothing. That's saved: B's record has strip 1 as Burnt, even after
a reload. Go back to A, and tick the rest of Flawless.

**Right answer.** The bowl isn't passed until a strip melts cleanly (README.md's rule 13). Rule 11 said
that when another tab saves, it's the unsaved work that's lost, so A should show B's slip.

**What it did.** A stayed on No. 0001 with no record, never asked for the melt, and said "Passed". Its
only notice was "Your changes couldn't be saved on this device.", which says nothing of missing
another tab's work, and it stayed although storage had room. Also:
- Reload A at that point, having just been told to break the strip. It shows No. 0002 as "still whole",
  with "Leave it on its paper, and keep your fingers off it." and no notice. Rule 1 says that wear
  that couldn't be saved is asked from memory.
- In place of Acrid and the dip, tick Flawless in B as far as "break it beside your ear". Tick On time
  in A. It calls the same strip "still whole", and says "Lift it by the paper, and look along it from
  the side." SPEC.md rules that out. Rule 1 excused only wear that couldn't be saved, and this was saved.

### Bug 2. An unsaved bad taste is lost with no notice if another tab has dipped

**Input.** On a first visit in tab A, choose White. Fill storage, tick Acrid, and dip with Nothing. The
record has strip 1 as Burnt. Free storage, open tab B, and dip there with Nothing. Reload A, and tick
Flawless.

**Right answer.** After the reload, the notice says that a bad taste may be missing (rule 11, and the
owner's settled point 8).

**What it did.** There was no notice of any kind, though the address ended in `#spoiled-1`. Strip 1 was
listed as "Not finished" with no melt, and the slip said "Passed" without asking for the melt.

### For the owner to decide

I saw each of these. They look deliberate, but could hurt her.

1. **She can be sent back to a remedy that has failed.** Tick On a cool bench, Late, Thin and level, Dull
   all over, One even colour, Soft or melting, Greasy, Bends, Can't tell. Dip with the remedy for Too
   little seed, and tick the same. Since the stamp is "Not certain", there's no "Try next". The slip
   says "Begin there" of Too little seed, which it also marks "Tried after strip 1".
2. **A bowl that tasted burnt can be called good to eat.** Acrid, dip, and tick Acrid with Oily or waxy
   for its melt. The finding says that it's "good for ganache, sauce or baking", and doesn't mention
   that strip 1 was burnt.
3. **A removal can change the margin, which the ticket rules out.** Acrid and dip, then dip after any
   strip that melts cleanly. Tick On a cool bench, Very late, Pale streaks, and remove strip 2. The
   causes stay, but the ring goes, and the strip turns from "still whole" to "broken and tasted". Her
   three answers become "From memory only", and she wasn't warned that the doubt would come back.
4. **Two removals can pass a burnt bowl that one can't.** With a Burnt strip 1 and a clean melt on strip
   2, remove strip 1 and then strip 2. Flawless passes untasted, though she has withdrawn the only clean
   melt. In the other order, strip 1 has to stay. This bears on the open question in README.md.
5. **A reload can show the last bowl's "Passed" for a new bowl.** Tick Flawless. With every save refused,
   dip with This is a new bowl, and tick On a cool bench, Very late, Pale streaks, which gives
   Overheating. After a reload the slip is No. 0001 and "Passed", with no notice that it's an old one.
