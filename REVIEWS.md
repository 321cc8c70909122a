# Reviews

## 2027-01-09, at 7df1b23

**Tried,** in Chromium: odd dates and pasted lists, each margin on checked and unfinished sheets and in
mid-row, both readings of a shift, held misses, edits and Undo, double clicks and a held Enter, full
storage, a save that was cut short, long names on a phone, 300 random presses and a deck of 5,000
cards. Simulated trainees also played 96 decks of 2 to 150 cards, with appraisals, changes of margin
and reloads. I found nothing wrong in marking, dealing, shifts or the margin, and no panic.

### Bugs, worst first

1. **A short end year that starts with 0 gives a card the wrong dates.** On Cards, paste this list:

       Late works; 1895–05
       Gates; 1900
       Demoiselles; 1907
       First show; 1874

   `1895–05` can only mean 1895–1905, so it should be read that way, or refused as `1598–02` is. The
   page adds it with no warning, dated **1895**. The row First show, Gates, Late works, Demoiselles is
   right, since the middle two overlap, but gets "1 mistake" and "you had it at least 5 years too
   late". Likewise `1595–06` becomes 1595–1596, and `1896–08` becomes 1896–1898. So does a year and
   month: `1914-07` becomes 1914–1917, though `1913-02` is refused. The form for one card misreads
   them too, but shows its reading first.

2. **Ditto marks in a list lose a card.** Paste this list:

       Matthew; 1600; Baroque
       Watch; 1642; "
       Meninas; 1656; "
       Swing; 1767; Rococo

   The box says "One card to a line", and README.md says that lines stay in it until they're added.
   So there should be four cards, or a warning with the other lines left in the box. The page offers
   "Add 3 cards", warns of nothing and empties the box. There's no Meninas, and Watch is in a school
   called "Meninas; 1656;". Strict CSV would read it so too, but this is a list typed by hand.

3. **A spreadsheet's row gets its date from its title.** Paste just this row, with tabs for the arrows:

       The Third of May, 1808, in Madrid→1814→Romanticism

   It should make a card of 1814, as it does with semicolons or below a row of headings. With no
   warning, the page adds "The Third of May", dated **1808**, in the school "in Madrid 1814 Romanticism".

4. **The Timeline gives a widest gap that no row had** (minor). Enter four cards of 1907 and one of
   1910, and play four clean rows. Every row's typical gap is 0 years, so the widest is 0. The page
   says "The typical gap was 0 years in your latest row, and 1 at its widest."

5. **A long school name makes a phone's page scroll sideways** (minor). Play case 5 of the margin's
   ticket at 390 pixels wide, with Mannerism renamed "Flemish and Dutch Baroque still life". The notice
   should fit, as it does for shorter names, but its Rebuild button runs off the screen.

### For the owner to decide

I saw each of these. Most are deliberate, and README.md gives the first six.

- **A glance at a stricter margin can cost her the row under way.** With years 12 out on her anchors,
  going from 20 to 10 ends the row, and going back doesn't restore it. She's only told afterward.
- **A sheet can say "Within 50 years is right" and then mark 22 years out as wrong.** At 20, she types
  1664 for Watch (1642), and accepts that claim on the next sheet. At 50 it's claimed again, and
  accepting it is wrong, though typing it would be right. Only the checked sheet and Timeline say why.
- **A false claim that she accepted before there were margins can become right.** A saved 1680 for
  Watch, with no record of how she gave it, makes it an anchor at 50.
- **A damaged save loses the whole deck.** With its last five bytes cut off, or with a pinned card
  that no longer matches the deck's, the deck opens empty. She's told, but can't get it back.
- **One cleared miss frees the rest.** After case 5, one right answer on Deposition against Matthew
  ends the notice. Neck and Venus then become anchors in two rows that have only each other.
- **Misses outlast a correction.** After case 5, correct Meninas to 1520. Deposition is still listed
  as "at least 128 years too late", which was measured from the wrong date.
- **Undo brings back answers that starting over forgot.** Remove an anchor, start over, and press
  Undo. It's an anchor again, and there's no Start over button until she plays a row.
- **A list shows no reading of its dates before it's added,** which is why bugs 1 to 3 go unseen.
  `Friedland, 1807, 1875, Academic` also makes a card of 1807 in the school "1875".
