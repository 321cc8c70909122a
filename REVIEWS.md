# Reviews

## 2027-01-09, at 7df1b23

**Tried,** in Chromium: odd dates and pasted lists, each margin on checked and unfinished sheets and in
mid-row, both readings of a shift, held misses, edits and Undo, double clicks and a held Enter, full
storage, a save that was cut short, long names on a phone, 300 random presses and a deck of 5,000
cards. Simulated trainees also played 96 decks of 2 to 150 cards, with appraisals, changes of margin
and reloads. I found nothing wrong in marking, dealing, shifts or the margin, and no panic.

### Bugs, worst first

1. **A short end year that starts with 0 gives a card the wrong dates.** On Cards, paste this list:

       Late works; 1895–05
       Gates; 1900
       Demoiselles; 1907
       First show; 1874

   `1895–05` can only mean 1895–1905, so it should be read that way, or refused as `1598–02` is. The
   page adds it with no warning, dated **1895**. The row First show, Gates, Late works, Demoiselles is
   right, since the middle two overlap, but gets "1 mistake" and "you had it at least 5 years too
   late". Likewise `1595–06` becomes 1595–1596, and `1896–08` becomes 1896–1898. So does a year and
   month: `1914-07` becomes 1914–1917, though `1913-02` is refused. The form for one card misreads
   them too, but shows its reading first.

2. **Ditto marks in a list lose a card.** Paste this list:

       Matthew; 1600; Baroque
       Watch; 1642; "
       Meninas; 1656; "
       Swing; 1767; Rococo

   The box says "One card to a line", and README.md says that lines stay in it until they're added.
   So there should be four cards, or a warning with the other lines left in the box. The page offers
   "Add 3 cards", warns of nothing and empties the box. There's no Meninas, and Watch is in a school
   called "Meninas; 1656;". Strict CSV would read it so too, but this is a list typed by hand.

3. **A spreadsheet's row gets its date from its title.** Paste just this row, with tabs for the arrows:

       The Third of May, 1808, in Madrid→1814→Romanticism

   It should make a card of 1814, as it does with semicolons or below a row of headings. With no
   warning, the page adds "The Third of May", dated **1808**, in the school "in Madrid 1814 Romanticism".

4. **The Timeline gives a widest gap that no row had** (minor). Enter four cards of 1907 and one of
   1910, and play four clean rows. Every row's typical gap is 0 years, so the widest is 0. The page
   says "The typical gap was 0 years in your latest row, and 1 at its widest."

5. **A long school name makes a phone's page scroll sideways** (minor). Play case 5 of the margin's
   ticket at 390 pixels wide, with Mannerism renamed "Flemish and Dutch Baroque still life". The notice
   should fit, as it does for shorter names, but its Rebuild button runs off the screen.

### For the owner to decide

I saw each of these. Most are deliberate, and README.md gives the first six.

- **A glance at a stricter margin can cost her the row under way.** With years 12 out on her anchors,
  going from 20 to 10 ends the row, and going back doesn't restore it. She's only told afterward.
- **A sheet can say "Within 50 years is right" and then mark 22 years out as wrong.** At 20, she types
  1664 for Watch (1642), and accepts that claim on the next sheet. At 50 it's claimed again, and
  accepting it is wrong, though typing it would be right. Only the checked sheet and Timeline say why.
- **A false claim that she accepted before there were margins can become right.** A saved 1680 for
  Watch, with no record of how she gave it, makes it an anchor at 50.
- **A damaged save loses the whole deck.** With its last five bytes cut off, or with a pinned card
  that no longer matches the deck's, the deck opens empty. She's told, but can't get it back.
- **One cleared miss frees the rest.** After case 5, one right answer on Deposition against Matthew
  ends the notice. Neck and Venus then become anchors in two rows that have only each other.
- **Misses outlast a correction.** After case 5, correct Meninas to 1520. Deposition is still listed
  as "at least 128 years too late", which was measured from the wrong date.
- **Undo brings back answers that starting over forgot.** Remove an anchor, start over, and press
  Undo. It's an anchor again, and there's no Start over button until she plays a row.
- **A list shows no reading of its dates before it's added,** which is why bugs 1 to 3 go unseen.
  `Friedland, 1807, 1875, Academic` also makes a card of 1807 in the school "1875".

## 2027-01-09, a second review, at 1e4b7fa

The code is as it was for the review above, whose findings aren't repeated here.

**Tried,** on the released site in Chromium, served from a subfolder: windows from 360 to 1,280 pixels
wide, a phone on its side, ancient dates, invisible characters, other layouts of columns, files that
are empty, joined or not UTF-8, six removals and their Undos, Back with a dialog open, a tab restored
after another had changed its deck, blocked storage, digits pressed in mid-drag, and decks of 3,000
cards with 1 or 1,500 schools. In throwaway tests, 300,000 random lists caused no panic, and the 5,868
that made cards came back the same from Download's format. A flawless trainee anchored every card in
decks of 48, 200 and 500. In 190 runs that found a shift, right answers ended it within 12 rows,
with no rebuild.

### Bugs, worst first

1. **A space that she can't see splits a school in two, and hides its shift.** Paste this list, with a
   no-break space (U+00A0) for the `·`, as text copied from a web page often has. Two plain spaces do
   the same.

       Primavera; 1480
       Supper; 1498; High Renaissance
       David; 1504; High·Renaissance
       Athens; 1511; High Renaissance
       Venus; 1485
       Pieta; 1499; High Renaissance
       Swing; 1767

   That should be one school, since README.md says that a card which joins a school takes the spelling
   in use. With no warning, the Timeline has two lanes that both read "High Renaissance". With
   Primavera, Venus and Swing as anchors, play Supper, David, Athens, Primavera, Venus, Swing. With one
   plain space, that gets "High Renaissance: a whole school remembered too early". Here there's no
   notice, and David is "A stray, with no schoolmates", though its card shows the same school.

2. **From 640 to 768 pixels wide, the navigation bar hides the card that she has to place.** That's
   half a laptop's screen, or a small phone on its side. At 720 by 700, press "See a trainee who has
   shifted a school", "Rebuild Harbor School" and "Hide the dates", and then click gap 1. The next card
   should stay in view, as it does at 639 and 769. Only its top edge shows, and nothing else on the
   screen names it. A click on its middle opens the Timeline. She has to scroll to the foot of the page
   to read it, and back up to reach the first gaps. At 667 by 375 it's hidden from the first card on.

3. **The Timeline gives an earlier row's gap as her latest row's** (minor). Open the sample trainee,
   rebuild Harbor School cleanly, and go back to the Timeline. That row's neighbors were 7 to 18 years
   apart, so it should give about 11, or say which row it means. It counts the row ("after 20 rows"),
   and still says "The typical gap was 35 years in your latest row".

4. **On a phone, a prehistoric card makes the Timeline's years run together** (minor). Paste
   `Willendorf; 30000–25000 BC` and `Guernica; 1937`, and open the Timeline at 390 pixels wide. Each
   label should be legible. Six of the seven overlap, and the first loses part of its first digit.

### For the owner to decide

I saw each of these.

- **In a school of two, one card is never called a stray.** With Neck an anchor, Deposition was missed
  in seven rows out of eight, and each time it was "too soon to tell whether its school has moved
  too". That follows README.md's rule, but telling a stray from a shift is the spec's main promise.
- **"Your years point to neither school" is also said when they point to both.** After case 5 of the
  margin's ticket, appraise both with Mannerism 60 years late and Baroque 60 early. That sentence is
  then right above two notices, which say that each school is misdated just as its reading says.
- **One long period makes Relearn useless.** With "Early modern period; 1450–1800" as an anchor, every
  Baroque card's tie is "overlaps Early modern period", though Supper and Swing are anchors too.
- **A file's headings are ignored.** Under `Title;Dates;Artist;School`, the artist becomes the school,
  with no warning. Under `Title,Start,End,School`, `Baroque,1600,1750,Italy` becomes a card of 1600 in
  the school "1750", and the only warning is that the headings' line will be left out.
- **Some dates that could be read two ways aren't refused,** though README.md says that such dates
  are. `447–32 BC` ends in 32 BC and not 432 BC, though `1520–45` ends in 1545. `C.16` and `C 16` are
  AD 11–21, though `C16` is refused. `60s` is AD 60–69.
- **A digit that's held down places the whole hand** in that gap. She can still move the cards.
