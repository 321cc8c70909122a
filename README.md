# Placing Dates Among Anchors

A chronology drill for anyone who needs to sense at once that a date is out of place. You drop cards
among others whose dates are hidden. The page tells one stray card from a whole school remembered
too early, and rebuilds that school around dates you know. An appraisal then asks whether you'd accept
a claimed year, which finds dates that are all wrong together.

It's a web page with no server, written in Stet, whose pages are experimental. It has only been
tried in Chromium. What you enter stays in your browser.

    stet run --watch    # serves it at http://127.0.0.1:8080
    stet test           # runs the tests, which need Chromium
    stet prove          # proves the claims
    stet release        # writes the site to site/dist

## Limits

- **Anchors don't lapse with time.** "Recent" means the last two answers, however old they are.
- **A second reading may rest on one card** of the other school.
- **A missed card in a school of two is never called a stray.**
- **A clean probe doesn't clear a school,** since its anchors may be too far off to show a shift.
- **A miss is only held while its notice lasts.** Once one cleared miss has ended the notice, any
  right answer clears the others. Until then, a drill may ask a held card with nothing to test it,
  and so may a rebuild that an older version of the page left under way.
- **A miss outlasts the card that it went past.** If that card is corrected or removed, the miss stops
  counting toward a shift, but is still listed until its own card is asked again.
- **A mistyped year counts like any other** once the sheet is checked. The Timeline widens to draw it,
  so one that's thousands of years out crowds the rest until that card is appraised again.
- **Years from before there were margins all count as typed,** since the page didn't record which
  she had accepted. So a margin of 50 can make one of those false claims right.
- **An appraisal takes the place of a probe** that the last row had called for, as a rebuild does.
- **A list's columns go by position,** whatever its headings. Its separator is a guess, which a title
  with a year between commas can mislead.
- **Only a straight quotation mark at the end of a line is taken for a ditto.** A curly one is text,
  and two on one line are read as a quoted cell.
- **Months aren't read,** so `1908-12` is a range. `447–32 BC`, `C.16` and `60s` are taken literally,
  as ending in 32 BC, as AD 11–21 and as AD 60–69.
- **An older deck may have two cards with one title,** if they differed in a space. Until she renames
  one, opening its download adds just the first, and warns of the second.
- **A zero-width space isn't white space** to Unicode, so it still makes a name a different one.
- **The Timeline's "latest row" is your latest drill among anchors,** and it gives 1 as the widest
  gap when every gap was 0.
- **"Your years point to neither school" is also said when they point to both.**
- **An anchor that's a long period can make every tie "overlaps".**
- **Undo brings back answers that starting over forgot.**
- **A digit that's held down places the whole hand.**
- **On a phone,** a long school name can push its Rebuild button off the screen, and prehistoric years
  run together.
- **Each deck has one slot of the browser's storage.** A browser that's killed can lose its last
  minute of saves, and a change may be lost if two tabs save within a few milliseconds. A deck that
  can't be read is kept aside, but the page has no way to get it back.

## Using it

Choose a deck at the top: the **invented history** of the island of Orrevane, **your own cards**, or
a **sample trainee** who already has a shifted school and a stray for you to look at. A tab starts
with the deck that was last chosen, and doesn't follow other tabs' choices.

- **Drill.** Drag each card into the row, or click a gap, or press its digit. Then check the row. A
  thread runs from each card to its true date, and each miss is explained.
- **Appraise dates,** from the Drill or Timeline. Accept each claimed year, or type a single year of
  your own, such as `1520` or `447 BC`. Enter goes to the next card that has no year, and accepts the
  claim if you've typed nothing. The checked sheet draws each claim, your year and the true dates.
- **Timeline.** Every card is drawn at its date, with an outline where you remember a shifted school.
  **Rebuild** ties that school's cards to your nearest anchors, then has you hang them from memory.
  If a notice has a second reading, that has its own button. Cards that share a year go on separate
  lines, but dots that are only close may cover each other. Each wrong year is drawn below its lane
  and listed, and a misdated school has a **Relearn** button. **Margin** sets how near a year that you
  type must be, and shows at once how you stand by that measure.
- **Cards.** Type cards in, paste a list, or open a CSV file. Dates can be `1520`, `1520–45`,
  `1520s`, `16th century`, `447–432 BC` or `c. 1520`, which means five years either way. A two-digit
  end replaces the start's last two digits, even if it begins with 0. If a short end runs backward, as
  in `1895–05`, you're asked for the end year in full. `1500s`, `15–16th century`, `C16` and
  `27 BC–14` could be read two ways, and are refused. So is a year with a comma, such as `30,000 BC`.
  Between commas, that means dates which end in one to three digits and run on into a comma and
  exactly three more, so write `800, 291 Gallery` with a space, as Download does.
- **Lists.** A list's lines stay in its box until they're added or the page is reloaded. If a
  quotation mark opens a cell and nothing follows it on its line, as with a ditto, that line is left
  out with a warning, and the next is read by itself. Any other quoted cell may run over a line break,
  and the box says which lines make one card. Only blank lines and one-line headings are skipped
  without a word. Download saves the cards, but not your answers.

## The rules

- **Overlaps.** Two cards whose dates share a year are right in either order.
- **Mistakes** are the fewest cards that must move to fix the row. If there's a choice, anchors stay,
  and then the cards with longer runs of right answers, anchors included. Runs count up to six, and
  are added up over the cards that stay.
- **Misses.** A card you placed is missed if it must move, or if it's on the wrong side of an anchor.
  So three cards dropped past one anchor are one mistake and three misses. That anchor is then in
  doubt, which counts as a wrong answer.
- **Anchors.** A card is an anchor only while its last two answers in rows are right, and its latest
  year, if it has one, isn't wrong. Anchors are asked again from time to time, and sooner if a card
  has been missed against them.
- **Barred cards.** A card that would be an anchor but for its year is *barred*. A right year lifts
  the bar, and earns nothing more. A drill asks a barred card as it would an anchor, and counts it as
  one when it decides whether there's room for new cards. A rebuild doesn't ask it either, unless it
  would ask an anchor too, or a miss went past no other outside card that could test it.
- **Gaps.** A row is drawn from the whole deck at closeness 1, and from around eight consecutive
  cards at closeness 8. A clean drill among anchors goes up a step, and two or more mistakes go down
  one. Where you have few anchors, the nearest are used, however far off they are, and so are the
  nearest cards that are due. A missed card also meets the anchor that it was measured against
  again, wherever that is.
- **Misses that count.** A missed card *went past* each card that it was on the wrong side of, in the
  direction of its miss, if that card was an anchor in the row or didn't have to move. That holds
  only while the other card, by today's dates, lies wholly on the side that the miss went. The miss's
  years stay as recorded. It *counts* toward a shift, or against one, only if it went past a card
  outside its own school. A card with no school is outside every school. A card whose miss doesn't
  count has still been tried. A miss that was saved without that list went past just the card that
  it was measured against.
- **Shifts.** By each card's latest answer, a school has shifted if at least three of its misses that
  count (or both, if it has two cards) went the same way, they're more than half of the cards tried,
  and they outnumber those that count the other way by three to one. Between them they must have
  gone past at least two different outside cards, in one row or in several. The notice's count and
  size come from those misses.
- **Held misses.** A miss is *held* while a notice counts it, by the deck as it was before the row. A
  card *tests* it if it's outside the school, lies wholly on the side that the miss went, and is no
  farther off than the farthest outside card that the miss went past. A right answer on a held card
  is recorded only if she put it on the correct side of a card that tests it, pinned or not.
  Otherwise it's marked right and counts as just asked, but its answers don't change, and the page
  names the nearest outside card that it went past. If she misses a held card again the same way, in
  any row, and doesn't put it on the correct side of a card that tests it, the new miss has also gone
  past the outside cards that the held one did. Its years are its own. Any other new miss replaces a
  held one.
- **Rebuilds.** A rebuild asks up to five of its school's cards that aren't anchors, starting with
  the misses that its notice counts. Each of those comes with an outside card that it went past,
  which tests it. That card is pinned if it's an anchor, and otherwise is shown and placed with the
  rest. The second reading's rebuild asks that school's cards that the misses went past, even if
  they're anchors, together with the cards that missed them. It pins only anchors from outside that
  school, and has no button if she has none. Either has nine cards at most, and pins two anchors if
  it has two to choose from, so it asks fewer cards if it must.
- **Strays.** A missed card is a stray if it has no schoolmates, if more of its school is right than
  missed, or if its school has shifted the other way. If its school has shifted the same way, it has
  slid with the rest. Otherwise it's too soon to tell. This takes in the misses that don't count
  toward a shift. After a miss in a drill, the next row *probes* its schoolmates, if there are two
  to ask and two anchors outside the school, and the school hasn't been found to have shifted.
- **Appraisals.** An appraisal is a round, and replaces any that's under way. Its sheet has up to six
  cards that she has tried, shuffled: up to two whose latest year is wrong, and then any others,
  which may have wrong years too. The never appraised come first, and then the longest ago. It changes
  no answer from a row, no shift, no held miss and no closeness, and doesn't count as a row.
- **Claims.** A card whose latest year is wrong is claimed at that year. Any other claim is true or
  false at even odds. A true one is any year of the card's dates. A false one is on either side, from
  D to twice D years outside them, where D is 100 at closeness 1 and falls by ten a step, and is never
  drawn within the margin. It stays between 99999 BC and 9999, and a card that has begun by this year,
  on her device's calendar, is never drawn a later one. If that leaves no room on one side, a false
  claim takes the other, and if there's none on either, the claim is true.
- **Her year** is the claim if she accepts it, or else the single year that she types. One that she
  types is right within the margin of the card's dates, and one that she accepts only if it's true.
  Otherwise it's too early or late by its whole distance from them.
- **The margin** is 5, 10, 20 or 50 years. Each deck has its own, which starts at 20, and starting
  over keeps it. A change applies at once to the latest years that she has typed, and so to her
  anchors, the notices and a checked sheet. A false claim that she accepted stays wrong at any margin.
- **A change of margin in mid-round.** An unfinished row ends if it pins a card that's now barred, and
  otherwise goes on. An unfinished sheet goes on, with all that she has typed. A card on it gets a new
  claim if its latest year is now wrong, or if its false claim would now pass for right. If she had
  accepted the old claim, she's asked again.
- **Misdated schools.** By latest years, a school is misdated if at least three of its cards (or
  both, if it has two) are wrong the same way, they're more than half of those appraised, and they
  outnumber those wrong the other way by three to one. Its size is their median distance, or the
  lower of the middle two. Three or more that are misdated the same way share a notice. *Relearn*
  shows up to six of the school's cards whose years are wrong either way, the longest ago first, each
  tied to her nearest anchor of any school, and then appraises those.
- **Two readings.** A shift that has a second reading can be appraised, with up to three cards of
  each school, chosen for each as above. If just one of the two is misdated the way that its reading
  says, her years point to that school, and its Rebuild is the main button.
- **Names.** In a title or a school, any run of white space counts as one plain space, and names that
  differ only in that or in their capitals are the same. A saved deck whose school was split by its
  spaces opens with it joined, as its first card spells it. An unfinished row ends if that respells
  one of its cards, and any other round stays. Two saved cards whose titles differ only in a space are
  both kept, and each can still be edited, or removed and put back.
- **Editing.** New dates clear a card's answers and its year, as starting over does. Changing or
  removing a card ends a round that has it. Shifts and misdated schools take the cards as they are
  now, so they follow a change of dates or school, or a removal. A card that joins a school takes the
  spelling in use. An edit that changes only the capitals of a card's school, whatever it does to the
  other fields, respells all of that school's cards. They keep their answers and years, and a round
  that has one of them ends.

A row only shows order, which limits what can be found. **A school that has slid past only one card
isn't reported,** since that card may be the stray, and one that has crossed none can't be seen. A
stray anchor can still get a school blamed if it leads her past a second outside card as well. One
school too early looks like the one before it too late, so when the misses were mostly against one
other school, the page gives both readings. That means that more than half of the misses that the
notice counts went past a card of that school. If that's true of several, it names the one that the
most went past, and then the one that the most were measured against.

## What's proved

The proofs are in site/src/rules/, and hold for every row and every deck. They take a card's dates
and her years as the page read them, so **reading what she types or pastes is only tested.** So are
saving, and all that the page draws and says. They say nothing about a call that panics.

**Marking**

- A row has no mistakes exactly when no card comes after one that began after it ended. Two cards go
  either way round exactly when they share a year.
- The cards that aren't marked as having to move are in order, and no choice moves fewer. None that
  moves as few keeps more anchors, or as many anchors and longer runs.
- **Put right** has the same cards, in order, and moves only those that must move.
- A placed card is missed exactly when it must move or is on the wrong side of an anchor, and is
  right otherwise. An anchor is doubted exactly when it must move.
- "Comes after Oak, so you had it at least 30 years too early" means that the card was put before
  Oak, and that Oak ended 30 years before it began, and likewise for too late. Which of the cards
  that it passed gets named is only tested.
- A miss records just the cards that it went past, as above.
- A year that she types is right exactly when it's within the margin of the card's dates, and is
  otherwise too early or late by its distance from them. At any margin, accepting a claim is right
  exactly when the claim is true. That the page shows verdicts by the deck's own margin is only tested.

**Dealing**

- A deck of two or more cards deals a row when none is under way. Every drill, probe and rebuild has
  a card to ask and another to compare it with, all from the deck, and no card twice.
- A drill pins four anchors, or else every one that it isn't asking.
- Each drill is dealt for a stretch of consecutive cards: the whole deck at closeness 1, and eight
  at closeness 8. The stretch never widens as the closeness rises, and with 15 cards or more it
  narrows at every step.
- A drill leaves its stretch only as far as it must, give or take a little. That a row also *fills*
  its stretch is only tested.
  - Each pinned card is the nearest free anchor to some point in the stretch, give or take two cards.
    It may instead be the nearest to a card that an asked one was missed against.
  - Each asked card is as near to some point in the stretch as any due card that was left out, give
    or take a third of the stretch, or two cards if that's more. A card is due if she has tried it
    but not in the last row, or if it's new and there's room for new cards.
- A probe only follows a drill that had a mistake. It asks two or more cards of one school, none of
  them just placed, among anchors from outside it. That probes come at all, and are of a missed
  card's school, is only tested.
- When a rebuild of either reading asks one of its notice's misses, it has a card that tests that
  miss. It pins two anchors if it has two to choose from, and none of its school's own while she has
  any other.
- The first reading's rebuild asks no anchor. It asks a barred card, or one from outside the school,
  only to test a miss. That it starts with the notice's misses is only tested.
- The second reading can be rebuilt exactly when she has an anchor outside that school. It asks only
  pairs: one of the notice's misses, and a card of that school which the miss went past.
- Every card pinned in an unfinished round is one of the deck's cards as it is now, its last two
  answers are right, and its latest year isn't wrong. Anchors are dealt in order. Moving a card never
  reorders them, or loses or repeats a card, and nothing moves once the row has been checked.

**Appraising**

- She can start an appraisal exactly when she has tried a card. It has up to six tried cards, none
  twice, and at least two whose years are wrong if she has two. A tried card is only left out if the
  sheet is full of cards that have waited as long or whose years are wrong. That no more than two go
  ahead of their turn is only tested.
- Every sheet starts unanswered. A wrong year is claimed again. Any other claim is within the card's
  dates, or else is from D to twice D years outside them and beyond the margin. If the card has begun
  by this year, that claim isn't in the future. That false claims come at all, at even odds and on
  both sides, is only tested.
- Relearn takes only a misdated school's wrongly dated cards: six, or as many as it has. Appraising
  both readings takes only tried cards of those two schools, and at most three of each. That it takes
  some from each, and that neither sheet has a card twice, is only tested.
- A sheet is recorded once, and only when every card has a year. Each of its cards then has her year
  and is the latest appraised, and nothing else changes on any card. So the same schools have shifted
  the same ways, the same misses count and are held, and the closeness is as it was.
- No row changes a year. A sheet only puts a wrong year right if she typed a right one for that card.

**The margin**

- Setting it changes no card and no closeness, and so no recorded year, answer from a row, shift or
  held miss. Setting it back leaves the same cards and margin, which are all that her anchors and
  notices come from.
- A wider margin never costs her an anchor, and a year that's still wrong is wrong by as much.
- A change of margin ends a row exactly when the row is unfinished and pins a card that's now barred.
- An unfinished sheet keeps its cards and all that she has typed, and a card whose latest year is now
  wrong is claimed at that year. Any new claim follows the rules above, and isn't yet accepted. That a
  false claim is replaced once a wider margin takes it in is only tested.
- Nothing else changes a deck's margin, including starting over. That the sample trainee keeps hers,
  and that a new or an older deck starts at 20, is only tested.

**Checking and editing**

- Checking adds each card's marked answer to its record, which keeps the last six, and notes when it
  was asked. It changes nothing else on any card, and does nothing to a row that's unfinished or
  already checked.
- The one answer that isn't added is a right one on a held card that wasn't on the correct side of a
  card that tests it. So no right answer clears a held miss without such a card. The card that she's
  told of would test it.
- If she misses a held card the same way, and it wasn't on the correct side of a card that tests it,
  the new miss gains just the outside cards that the held one went past. Any other miss is recorded
  as it was marked.
- A school has still shifted after any row that asks only those of its cards that the notice counts,
  has none on the correct side of a card that tests it, and misses none the other way.
- A clean row clears each miss that it asks along with a card that tests it. So a clean rebuild clears
  each of its notice's misses that it asks. That it still does if she removes other cards during the
  round is only tested.
- Checking a drill among anchors moves the closeness as above. No other row moves it, and nothing
  else does but starting over.
- New dates clear a card's answers and year, as starting over does, and any other edit keeps them.
  New capitals for its school go to all of that school's cards, and an edit changes nothing else on
  any other card. Changing, respelling or removing a card ends the round that has it and no other, so
  a row or a sheet is never marked by dates that have since changed. Telling that two spellings differ
  only in capitals or spaces is only tested.
- A card that's added or edited by itself has the title, dates and note that were read from the
  entry. Which entries are accepted, and the cards that a list makes, are only tested. A line that's
  found to end in a ditto never makes a card, and finding those is only tested.
- No two cards are given the same id. A saved deck that can be read opens with every card, answer and
  year. Repeated ids are mended, schools whose names are found to be the same are joined under one of
  their own spellings, and a round whose cards are out of date is dropped. But if a *pinned* card was
  out of date when it was saved, the whole deck is refused, as it is in the other cases under "What's
  checked as it runs".

**Findings**

- The list that the notices come from has every school whose misses meet the rule above, once, and
  no other. So no school is called shifted on the evidence of one outside card, or of its own cards
  alone.
- A notice's count is the number of misses that count toward it, out of the cards tried. Its size is
  their median, or the lower of the middle two.
- There's a second reading exactly when more than half of those misses went past one other school,
  and it names one that the most went past. Settling a tie between two is only tested.
- A miss is called a stray, part of a shift or too soon to tell by the rule above, and the
  Timeline's lists have just those cards. A card that has schoolmates is never called a stray when
  half of those tried, itself included, were missed the same way.
- The list of misdated schools has every school that meets that rule, once, and no other, each with
  the direction, count and median above. Which of them share a notice is only tested. The Timeline's
  list of wrong years has just the cards that have one.
- Her years point to a school exactly when it alone is misdated the way that its reading says.

## What's checked as it runs

A saved deck is refused when it's read if a round has more than nine cards, if an unfinished one
pins a card that isn't an anchor of that deck, or if a year or the closeness is out of range. So is
one whose sheet has more than six cards, or whose unfinished sheet has a card with a wrong year that's
claimed at another, or any other false claim within the margin. The page then says so, and starts
that deck afresh.

## What's only tested

- Which card is most due, how many are asked, when anchors are asked again, that a better known
  anchor is preferred, which miss gets a probe, which of a school's cards and anchors a probe or a
  rebuild takes, that a rebuild asks as many as fit, and that a hand is shuffled. Shifts are also
  compared with a slow model that holds misses, after drawn rows, changes of dates or school, and
  removals.
- That a drill asks a barred card no more often than an anchor, and that a rebuild takes another
  tester if it can. That a sheet is shuffled, which cards go first for Relearn or for two readings,
  and which anchor Relearn ties each to. Misdated schools are also compared with a slow model.
- That nothing panics, in drawn sessions of edits, rows and appraisals, and under random presses.
- That shifts are found. A simulated trainee with one school 70 years out plays 60 runs of up to 50
  rows. At least 54 must report a shift, and in each of those the true one has to be among the
  readings. No school is blamed in 106 runs with a single wrong card, in which each card of the deck
  gets a turn at being 120 years early and late. In 30 runs where she learns nothing, rebuilding the
  school that moved never leaves her without a notice.
- Reading dates and lists, tidying an entry, saving, and opening an older deck. That includes drawn
  names with every kind of white space, that each line of a drawn list is a card or is reported, and
  that a download of drawn cards reads back the same.
- That two tabs share a deck: a row or a sheet that both check is counted once, and if both edit a
  card, each field is as it was last changed.
- All that the page draws and says, including that a row or a sheet shows no true date or note until
  it's checked. Page tests read back its figures, lists and drawings, and try dragging by mouse and by
  touch, the keys, reloads, two tabs, a phone's width and a deck of 2,000 cards. They also measure
  that the navigation bar leaves the next card and "Check the row" clear, at widths from 320 to 1,024
  pixels.

## The code

site/src/rules/ has the rules, with no vars or views. There closeness.stet says what a drill that
fits its closeness is, held.stet says what clears a notice's miss, and proofs/ has the longer lemmas.
For appraisals, appraiser.stet deals a sheet, sheet.stet holds her replies, and misdating.stet finds
the schools. library.stet has what's saved, and drill/, timeline/ and cards/ are the three screens,
which share parts/.

It uses Stet's look, icons, extra/sortable, extra/data_table, uploads, and the dialog, toast,
tooltip, shortcut and combobox widgets. It leaves widgets/tabs, because the screens are links that
Back should follow, and widgets/menus, because a plain `<select>` is enough for three decks, and the
look's segmented buttons for four margins. It leaves extra/zoomable too, which would enlarge the
timeline's labels along with its years. An appraisal's sheet isn't an extra/data_table, since it's a
form whose shuffled order mustn't be sorted.
