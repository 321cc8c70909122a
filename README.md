# Placing Dates Among Anchors

This is a chronology drill for anyone who needs to sense at once that a date is out of place, such as
a trainee at an art insurer. You drop cards into a row among others whose dates are hidden. The cards
that you know well become *anchors*, which are pinned in the row for you to place the others by. The
page tells one stray card from a whole school remembered too early or too late, and rebuilds that
school around your anchors. It can also ask whether you'd accept a claimed year, which finds dates
that are all wrong together.

It's a web page with no server, and what you enter stays in your browser. It's written in Stet, whose
pages are experimental, and it has only been tried in Chromium.

## Try it

Run `stet run --watch`, and open http://127.0.0.1:8080.

### Run a drill

1. Press **Enter my own dates** and then **Paste a list**. Paste these lines, and press **Add 4 cards**.

       The Last Supper; 1498; High Renaissance
       The Calling of Saint Matthew; 1600; Baroque
       The Night Watch; 1642; Baroque
       The Swing; 1767; Rococo

2. Go to **Drill**, and press **Deal a row of my cards**.
3. Drag each card into the row, or click a gap, or press the gap's digit. To see a mistake, put The
   Night Watch first and the others in order. Then press **Check the row**. The page finds 1 mistake,
   draws a thread from each card to its true date, and explains the miss:

   > The Night Watch comes after “The Last Supper” (1498), so you had it at least 144 years too early.

4. Press **Next row**, put all four in order, and check it. Three cards have now been right twice
   running, so you have 3 new anchors.

### Rebuild a shifted school

It takes several rows for a shift to show, so the page comes with a trainee who already has one.

1. Choose **A sample trainee** at the top, and go to **Timeline**. It has this notice:

   > Harbor School: a whole school remembered too early
   >
   > 6 of the 6 cards you've tried went that way, typically by 61 years or more.

2. Press **Rebuild Harbor School**. You're shown the true order, with each card tied to an anchor:

   > The New Quay comes 25 years after The Moth Catchers.

3. Press **Hide the dates**, put the six cards back in that order, and check the row. It's a clean
   row, and the notice has gone.

## Using it

There are three decks: the invented history of the island of Orrevane, your own cards, and the sample
trainee. A tab starts with the deck that was last chosen, and doesn't follow other tabs' choices. Two
tabs can share a deck. A row or a sheet that both check is counted once, and if both edit a card, each
field is as it was last changed.

- **Drill** deals the rows. A row shows no true date or note until it's checked.
- **Appraise dates,** on the Drill or the Timeline, gives you a *sheet* of claimed years, which hides
  the same things. Accept each claim, or type a single year of your own, such as `1520` or `447 BC`.
  Enter goes to the next card that has no year, and accepts the claim if you've typed nothing. The
  checked sheet draws each claim, your year and the true dates.
- **Timeline** draws every card at its date, with an outline where you remember a shifted school, and
  puts cards that share a year on separate lines. It draws each wrong year below its lane, lists the
  wrong years and the cards that are out of place, and lets you set the margin for typed years.
- **Cards** is where you type cards in, paste a list or open a CSV file. **Download** saves the cards,
  but not your answers.

## The rules

A *round* is either a row or an appraisal. A row is an ordinary drill, a probe or a rebuild.

### Marking a row

- **Overlaps.** Two cards whose dates share a year are right in either order.
- **Mistakes** are the fewest cards that must move to fix the row, and **Put right** moves just those.
  If there's a choice, anchors stay, and then the cards with longer runs of right answers. Runs count
  up to six, and are added up over all the cards that stay, anchors included.
- **Misses.** A card that you placed is missed if it must move or is on the wrong side of an anchor,
  and is right otherwise. So three cards dropped past one anchor are one mistake and three misses. An
  anchor that must move is in doubt, which counts as a wrong answer. A miss is measured against one
  card that it was on the wrong side of, and is out by at least the years between them.
- **Checking.** A row is checked once, when every card is placed, and nothing moves after that. It adds
  each card's answer to the last six that the card keeps, and notes when the card was asked.
- **Anchors.** A card is an anchor only while its last two answers in rows are right, and its latest
  year, if it has one, isn't wrong. A card that would be an anchor but for its year is *barred*. Only
  a right year that you type, or a wider margin, lifts the bar, and that earns nothing more.

### Dealing a row

- **Rows.** A deck needs two cards to deal. A row has at most nine, none twice, and always has a card
  to ask and another to compare it with. Its anchors are pinned in order, and its hand is shuffled.
- **A drill** asks the cards that are most due, and pins four anchors, or else every one that it isn't
  asking. A card is due if you've tried it but not in the last row, or if it's new and there's room for
  new cards. Anchors are asked again from time to time, and sooner if a card has been missed against
  them. A barred card is asked as an anchor is, and counts as one in deciding whether there's room.
- **Closeness.** A drill is drawn from a stretch of consecutive cards, which is the whole deck at
  closeness 1 and narrows to eight cards at closeness 8. With 15 cards or more it narrows at every
  step. A clean drill among anchors goes up a step, two or more mistakes go down one, and no other
  round moves it. Where you have few anchors or due cards, the nearest are used, however far off they
  are. A missed card also meets the anchor that it was measured against again, wherever that is.
- **Probes.** After a miss in a drill, the next row *probes* that card's school, unless the school has
  been found to have shifted. It asks from two to four schoolmates that you didn't just place, among
  anchors from outside the school, so it needs two of each.

### Strays and shifts

- **Misses that count.** A missed card *went past* each card that it was on the wrong side of, in the
  direction of its miss, if that card was an anchor in the row or didn't have to move. That holds only
  while the other card, by today's dates, lies wholly on that side, though the miss's years stay as
  recorded. A miss that was saved without that list went past just the card that it was measured
  against. A miss *counts* only if it went past a card outside its own school, and a card with no
  school is outside every school. A card whose miss doesn't count has still been tried.
- **Shifts.** By each card's latest answer, a school has shifted if at least three of its misses that
  count (or both, if it has two cards) went the same way, they're more than half of the cards tried,
  and they outnumber those that count the other way by three to one. Between them they must have gone
  past two different outside cards, in one row or in several. The school then has a *notice*, which
  gives the number of those misses and their median years, or the lower of the middle two.
- **Second readings.** One school too early looks like the one before it too late. So if more than
  half of a notice's misses went past a card of one other school, the notice names that school as a
  *second reading*. If that's true of several, it names the one that the most went past, and then the
  one that the most were measured against.
- **Strays.** A missed card has slid with the rest if its school has shifted the same way. Otherwise
  it's a stray if it has no schoolmates, if its school has shifted the other way, or if more of its
  school is right than missed, by misses that count or not. Failing those, it's too soon to tell.
- **Held misses.** A miss is *held* while a notice counts it, by the deck as it was before the row. A
  card *tests* it if it's outside the school, lies wholly on the side that the miss went, and is no
  farther off than the farthest outside card that the miss went past. You pass the test by putting the
  held card on the correct side of such a card, pinned or not.
  - A right answer that passes no test isn't recorded. It's marked right and counts as just asked, and
    the page names the nearest outside card that the miss went past.
  - A miss the same way that passes no test, in any row, has also gone past the outside cards that the
    held one did. Its years are its own. Any other new miss replaces the held one.
- **Rebuilds.** A rebuild ties a shifted school's cards to your nearest anchors, and then has you hang
  them from memory. It pins two anchors if it has two to choose from, and none of the school's own
  while you have any other. It asks fewer cards if it must, to keep to nine.
  - The first reading's asks up to five of the school's cards that are neither anchors nor barred,
    starting with the held misses. Each of those comes with an outside card that it went past, to test
    it, which is pinned if it's an anchor and otherwise is shown and placed with the rest. A barred
    card is only taken for that if the miss went past no other.
  - The second reading's has its own button, if you have an anchor outside that school. It asks that
    school's cards that the held misses went past, even if they're anchors or barred, together with the
    cards that missed them.

### Appraisals

- **Sheets.** You can appraise once you've tried a card, and that replaces any round that's under way.
  A sheet has up to six tried cards, shuffled: up to two whose latest year is wrong, and then any
  others, which may have wrong years too. The never appraised come first, and then the longest ago. It's
  recorded once, when every card has a year. It changes nothing but those years, and doesn't count as a
  row, just as no row changes a year.
- **Claims.** A card whose latest year is wrong is claimed at that year. Any other claim is true or
  false at even odds. A true one is any year of the card's dates. A false one is on either side, beyond
  the margin and from D to twice D years outside them, where D is 100 at closeness 1 and falls by ten a
  step. A drawn claim stays between 99999 BC and 9999, and isn't later than this year, on your device's
  calendar, if the card has begun by then. If that leaves no room on one side, a false claim takes the
  other, and if there's none on either, the claim is true.
- **Your year** is the claim if you accept it, and is then right only if the claim is true, at any
  margin. A year that you type is right within the margin of the card's dates. A wrong year is too
  early or late by its whole distance from them.
- **The margin** is 5, 10, 20 or 50 years. Each deck has its own, which starts at 20, and starting over
  keeps it. A change alters no card, but applies at once to the latest years that you've typed, and so
  to your anchors, the notices and a checked sheet. An unfinished row ends if it pins a card that's now
  barred. An unfinished sheet goes on with all that you've typed, but a card gets a new claim if its
  latest year is now wrong, or if its false claim would now pass for right. If you had accepted the old
  claim, you're asked again.
- **Misdated schools.** By latest years, a school is misdated if at least three of its cards (or both,
  if it has two) are wrong the same way, they're more than half of those appraised, and they outnumber
  those wrong the other way by three to one. Its size is their median distance, taken as for a shift.
  Three or more schools that are misdated the same way share a notice. **Relearn** shows up to six of
  the school's cards whose years are wrong either way, the longest ago first, each tied to your nearest
  anchor of any school, and then appraises those.
- **Appraising both readings.** A shift that has a second reading can be appraised with up to three
  cards of each school, chosen for each as for any sheet. If just one of the two is misdated the way
  that its reading says, your years point to that school, and its Rebuild is the main button.

### Cards

- **Dates** can be `1520`, `1520–45`, `1520s`, `16th century`, `447–432 BC` or `c. 1520`, which means
  five years either way. A two-digit end replaces the start's last two digits, even if it begins with
  0. If a short end runs backward, as in `1895–05`, you're asked for the end year in full. `1500s`,
  `15–16th century`, `C16` and `27 BC–14` could be read two ways, and are refused. So is a year with a
  comma, such as `30,000 BC`.
- **Lists.** A list's lines stay in its box until they're added or the page is reloaded. Only blank
  lines and one-line headings are skipped without a word. If a quotation mark opens a cell and nothing
  follows it on its line, as with a ditto, that line is left out with a warning, and the next is read
  by itself. Any other quoted cell may run over a line break, and the box says which lines make one
  card. Between commas, dates that end in one to three digits and run on into a comma and exactly three
  more are a year with a comma, so write `800, 291 Gallery` with a space, as Download does.
- **Names.** In a title or a school, any run of white space counts as one plain space, and names that
  differ only in that or in their capitals are the same. A card can't take another's title, and one
  that joins a school takes the spelling in use. An edit that changes only the capitals of a card's
  school, whatever it does to the other fields, respells all of that school's cards.
- **Editing.** New dates clear a card's answers and its year, and any other edit keeps them. Starting
  over clears them for every card and resets the closeness, except that the sample goes back to where
  its trainee left it. Changing, respelling or removing a card ends a round that has it, and no other.
  Shifts and misdated schools take the cards as they are now, so they follow a change of dates or
  school, or a removal.
- **Opening a saved deck** keeps every card, answer and year.
  - A school that was split by its spaces is joined, as its first card spells it. An unfinished row
    ends if that respells one of its cards, and any other round stays.
  - Two cards whose titles differ only in a space are both kept, and each can still be edited, or
    removed and put back.
  - Repeated ids are mended, which ends any round. An unfinished round also ends if its cards are out
    of date, but if a pinned one is, the whole deck is refused.

## Limits

- **A row only shows order.** A school that has slid past only one card isn't reported, since that
  card may be the stray, and one that has crossed none can't be seen. A stray anchor can still get a
  school blamed if it leads you past a second outside card as well.
- **A clean probe doesn't clear a school,** since its anchors may be too far off to show a shift.
- **A second reading may rest on one card** of the other school.
- **A missed card in a school of two is never called a stray.**
- **Anchors don't lapse with time.** The last two answers decide, however old they are.
- **A miss is only held while its notice lasts.** Once one cleared miss has ended the notice, any
  right answer clears the others. Until then, a drill may ask a held card with nothing to test it,
  and so may a rebuild that an older version of the page left under way.
- **A miss outlasts the card that it went past.** If that card is corrected or removed, the miss stops
  counting toward a shift, but is still listed until its own card is asked again.
- **An appraisal or a rebuild takes the place of a probe** that the last row had called for.
- **An anchor that's a long period can make every tie "overlaps".**
- **"Your years point to neither school" is also said when they point to both.**
- **A mistyped year counts like any other** once the sheet is checked. The Timeline widens to draw it,
  so one that's thousands of years out crowds the rest until that card is appraised again.
- **Years from before there were margins all count as typed,** since the page didn't record which
  you had accepted. So a margin of 50 can make one of those false claims right.
- **The Timeline's "latest row" is your latest drill among anchors,** and it gives 1 as the widest
  gap when every gap was 0. Its dots may cover each other if they're close but share no year.
- **Undo brings back answers that starting over forgot.**
- **A digit that's held down places the whole hand.**
- **On a phone, a long school name can push its Rebuild button off the screen,** and prehistoric years
  run together.
- **A list's columns go by position,** whatever its headings. Its separator is a guess, which a title
  with a year between commas can mislead.
- **Only a straight quotation mark at the end of a line is taken for a ditto.** A curly one is text,
  and two on one line are read as a quoted cell.
- **Months aren't read,** so `1908-12` is a range. `447–32 BC`, `C.16` and `60s` are taken literally,
  as ending in 32 BC, as AD 11–21 and as AD 60–69.
- **An older deck may have two cards with one title,** if they differed in a space. Until you rename
  one, opening its download adds just the first, and warns of the second.
- **A zero-width space isn't white space** to Unicode, so it still makes a name a different one.
- **Each deck has one slot of the browser's storage.** A browser that's killed can lose its last
  minute of saves, and a change may be lost if two tabs save within a few milliseconds. A deck that
  can't be read is kept aside, but the page has no way to get it back.

## What's proved, and what's only tested

The proofs hold for every row and every deck, but say nothing about a call that panics. They take a
card's dates and your years as the page read them. The names below are those of the rules above.

- **Marking a row** is proved: overlaps, the fewest mistakes and the choice among them, Put right,
  misses and their years, checking, and anchors. Which card a miss is measured against is only tested.
- **Dealing** is proved to give a card to ask and another to compare it with, to pin only cards that
  are anchors now, to pin as many as a drill should, and to move the closeness by its rule. Except to
  meet the anchor of a miss, a drill leaves its stretch only as far as it must. That's give or take
  two cards for an anchor, and for a due card the larger of that and a third of the stretch. A probe
  only follows a drill with a mistake, and asks two or more cards of one school, none just placed,
  among outside anchors. It's only tested that a row fills its stretch, that a hand is shuffled and
  that probes come at all. So are how many cards are asked, which are most due, which anchors are
  preferred, and which school and cards a probe takes.
- **Misses that count, shifts, second readings and strays** are proved to follow their rules, with
  each notice's figures. So no school is blamed on the evidence of one outside card, or of its own
  cards alone, and a card with schoolmates is never called a stray when half of those tried were missed
  the same way. Settling a tie between second readings is only tested.
- **Held misses** are proved to follow their rule, so no right answer clears one without passing a
  test. A school keeps its notice through any row in which the only cards asked from it are held ones,
  none passes a test, and none is missed the other way.
- **Rebuilds** are proved to pin anchors by their rule, and to bring a card that tests each held miss
  that they ask, so a clean rebuild clears those. The first reading's asks no anchor, and a barred or
  outside card only as a test. The second reading's asks only the pairs that its rule gives. It's only
  tested how many cards they ask, which cards and anchors they prefer, and that they still clear a
  miss if you remove other cards meanwhile.
- **Sheets, claims and your year** are proved: which cards may be left off a sheet, which years may be
  claimed, when a year is right, and that recording changes only years. It's only tested that a sheet
  is shuffled, that at most two wrong years go ahead of their turn, and that false claims come at even
  odds and on both sides.
- **The margin's** rule is proved, and so a wider one never costs you an anchor, and setting it back
  leaves the same cards and margin. It's only tested that a false claim is replaced once a wider margin
  takes it in, that a new or an older deck starts at 20, and that the sample trainee keeps hers.
- **Misdated schools** and their figures are proved, and so are the list of wrong years and the school
  that your years point to. Relearn and appraising both readings take only the cards that they may.
  It's only tested which of those they take, that they take some of each reading and none twice, which
  anchor each is tied to, and which schools share a notice.
- **Editing and opening a saved deck** are proved to keep and clear what their rules say, and never to
  give two cards one id or to mark a round by dates that have since changed. A card that's added or
  edited by itself has the title, dates and note that were read, and a line that's found to end in a
  ditto makes no card. Finding dittos, telling that two names are the same, and which spelling a joined
  school takes are only tested.

Some rules are checked as a saved deck is read. It's refused if a round has more than nine cards, if an
unfinished one pins a card that isn't an anchor of that deck, or if a year or the closeness is out of
range. It's also refused if its sheet has more than six cards, or if an unfinished sheet claims a
wrongly dated card at another year or has any other false claim within the margin. The page then says
so, and starts that deck afresh.

Everything else is only tested.

- **Reading what you type or paste** is tried on drawn names and lists, and a download of drawn cards
  has to read back the same. Saving, older decks and two tabs have tests too.
- **Shifts and misdated schools** are also compared with slow models, and drawn sessions and random
  presses look for panics.
- **That shifts get found** is tried on simulated trainees. With one school 70 years out, at least 54
  of 60 runs of up to 50 rows must report a shift, always with the true one among its readings. With a
  single card 120 years out, none of 106 runs may blame a school. In 30 runs where the trainee learns
  nothing, rebuilding the school that moved must leave a notice.
- **All that the page draws and says** is left to page tests, which include the examples above. They
  also try the mouse, touch and keys, reloads and 2,000 cards, and measure that the navigation bar
  leaves the next card and "Check the row" clear at widths from 320 to 1,024 pixels.

## The code

    stet test           # runs the tests, which need Chromium
    stet prove          # proves the claims
    stet release        # writes the site to site/dist

The code is in site/src/, and has two words of its own. Its **level** is the closeness, and a
**rival** is the school of a second reading. library.stet has what's saved, and drill/, timeline/ and
cards/ are the three screens, which share parts/. The rules are in rules/, with no vars or views, and
their longer lemmas are in rules/proofs/.

| In rules/ | What it has |
|-|-|
| deck.stet and deck/ | The deck, with a file each for its stages, opening it, rows, checking, appraisals, the margin and editing |
| card.stet, span.stet, round.stet, sheet.stet | A card, its dates, and a row or a sheet in play |
| marking.stet, order.stet | A row's mistakes and misses |
| dealer.stet, level.stet, closeness.stet | Dealing a drill, and what it means to fit the closeness |
| counting.stet, shifts.stet, second_reading.stet, strays.stet | The misses that count, and what's found from them |
| held.stet, school_rounds.stet | Held misses, probes and rebuilds |
| appraiser.stet, misdating.stet | Dealing a sheet, and finding misdated schools |
| dates.stet, entry.stet, card_list.stet | Reading dates, one card and a list |
| invented.stet, trainee.stet | Orrevane, and the sample trainee |
| median.stet, scale.stet | A notice's size, and an axis of years |

The tests share the cards and decks in rules/examples.tests. The page tests also share the steps in
scenes.tests and sheets.tests, and the small deck in paintings.tests.

The page uses Stet's look, icons, extra/sortable, extra/data_table, uploads, and the dialog, toast,
tooltip, shortcut and combobox widgets. It leaves widgets/tabs, because the screens are links that
Back should follow, and widgets/menus, because a plain `<select>` is enough for three decks, and the
look's segmented buttons for four margins. It leaves extra/zoomable too, which would enlarge the
timeline's labels along with its years. An appraisal's sheet isn't an extra/data_table, since it's a
form whose shuffled order mustn't be sorted.
