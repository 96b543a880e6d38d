# Words That Turn Over

A toy for making ambigrams. Type a word, find another that it can become upside down, and tune
lettering that hovers between the two. "home" turns over into "away", and "hello" into "alley".
Write a greeting for each way up and a message for the inside, and print a card to fold.

    stet run --watch    # serves it at http://127.0.0.1:8080
    stet release        # writes the site to site/dist

It's written in Stet, whose pages are experimental. It has only been tried in Chromium.

## Using it

1. **Type a word** of 2 to 12 letters. Case is ignored, and common accents are dropped. Other
   letters, such as ß and æ, are refused. While the field shows a mistake, or is empty, the last
   good card stays on show. You can turn, tune and restyle it, and the address follows it.
2. **Try a partner** from about 9,400 words, or type your own, or pair the word with itself. Each
   pair of letters has a strain, from 0 for a perfect match to 100. A word that's paired with itself
   says that word both ways up, but needn't look the same both ways, as with the g of "magic".
3. **Tune each shape.** Slide it toward either letter, or pick one of its three ways of being drawn.
   The meters under a shape follow its slider. Its strain doesn't, since that's judged at the middle.
   When a meter says "looks like", the caption for that reading says what the word may look like.
   A finger sets a slider by a tap or a sideways drag, and a swipe that scrolls leaves it alone.
   "Balance" sets all of the sliders in one press. See "Balancing".
   Tuning is remembered while you try other words and partners, until the page is reloaded.
   Only the current card and the shelf outlast a reload, so put work that you want on the shelf.
   If Balance, a reset or a kept card replaces some tuning, "Earlier tuning" brings it back. With
   several for the same two words, each press shows the next.
4. **Add your writing,** if you like. See "Writing".
5. **Finish and save.** Choose a pen and paper. Save a PNG, an SVG or an SVG that spins, print the
   card, copy a link, or keep the card on a shelf in your browser. The address follows the card, a
   third of a second behind. A link that has been cut short is refused, but see "Limits". A link or
   a kept card always opens with the writing, letter forms and leans that it was made with, though a
   touch-up to a form's own strokes may show.

Nothing can be saved, printed, copied or kept while the word or any of the writing shows a mistake.
The six buttons look unavailable, and a note above them names each field that's wrong, and says why.
A refused partner blocks nothing. Nor does a mistake take back what you did before it: a PNG that
was already being made still arrives, and Undo still puts a removed card back on the shelf.

Click the card to turn it over, or drag it around. It spins until you change its words, shapes or
writing, unless your device asks for less motion.

In high contrast (forced colors), the page takes the theme's colors, and the chosen partner and ways
have those reversed. The card and the paper swatches keep their own.

Strain is the toy's estimate, tuned by eye, and you may read a shape differently. Words of up to
six letters work best, and many long ones have no good partner.

## Balancing

Every slider starts in the middle, and nothing is balanced until you press "Balance". For each shape
that has a slider, it picks a whole lean from 25 to 75, since further out one letter all but
vanishes. It prefers, in this order:

1. The fewest meters that say "looks like".
2. The longest shorter meter of the two, in whole percents as they're drawn.
3. The lean nearest to 50.
4. The lower lean.

Each shape is judged in the way that it's drawn now, and keeps that way. A shape with no slider is
left alone. Not every "looks like" can be cured, and you can go on sliding afterwards. The button is
always available, even while a field shows a mistake. It stops the spin even if no slider moves.

## Writing

- **A greeting for each way up** has 30 characters at most. It's centered above the lettering when
  the card is held its way. Tall lettering shrinks to make room, and so does a wide greeting.
- **The message** goes inside, so it's printed, but isn't in a saved picture. It keeps typed line
  breaks, and wraps at spaces into six lines of 36 characters at most. Blank lines count, but are
  dropped from either end. Its lines all shrink together, until the widest fits.
- **The pen draws** capitals, small letters, digits, spaces and `. , ! ? ' & -`. As in a word, accents
  and invisible characters are dropped. ‘ and ’ become ', and a tab or a no-break space is a space.
  Runs of spaces become one, and go from a line's ends. Characters are counted after that.
- **Anything else is a mistake.** Its field says why, and the card keeps that field's last good text.

**The lettering never touches a corner word,** even on a card with no greeting, or from an old link.
Where it would, it's drawn up to 15% smaller, with the same forms and leans. That only happens with
the third way of k with t, as in `?card=keep-mmmt-2.66-0.50-0.50-0.50-marker-cream-hints`.

The writing stays when the word, partner or tuning changes, and changes none of them. Cards that
differ only in writing are different cards. If opening a kept card replaces writing that didn't
itself come from the shelf, a notice offers Undo until it's dismissed. That brings back all three
fields, mistakes too, and leaves the kept card's words, tuning and paper. Anything that you've typed
in the meantime gets an Undo of its own.

**On the shelf,** a card shows its whole message under its name, in the lines that would be printed.
A line that has to wrap further is indented, and a word that has to break is indented more. Its
greetings are in its picture. Its buttons' spoken names go on with each text that isn't empty, as in
"Open home / away, second greeting: Bye, message: For Ann / Love, Bob". A blank line is kept in both.

## Printing

"Print card" and the browser's own Print give one landscape page, for A4 or US Letter. Fold its left
half behind, and then its top half behind. The front is upright in the bottom right quarter, at least
120 mm wide, and the message is upside down in the top left. Both keep 8 mm from the edges and folds,
if the dialog's scale and margins are left alone. During a mistake, the browser prints only the note.

## Limits

- Removing a kept card gives up its writing, once that notice's Undo has gone.
- A reload keeps only a field's last good text, and only the current card's tuning.
- Touching the card stops its spin, even to scroll.
- Very large text may spill sideways on a phone.
- An older link that has lost part of its last number still opens.
- A tap on a slider sets it, even if it was only meant to stop the page from gliding.
- With more than three notices showing, one may cover the focused control until it's dismissed.

## The rules that it keeps

The proofs cover the toy's calculations, when they finish. For every rule below, it's only tested
that the controls use those calculations, that the browser shows their results, and that nothing
crashes. The proofs about saving, and about what Balance leaves alone, also rely on Stet's
experimental model of a page.

**Both words have the same length.**
- Proved: words of different lengths can't make a card, and any two of the same length can.
- Only tested: reading a typed word, and the messages that refuse a partner or a damaged link.

**The first letter pairs with the partner's last.**
- Proved: the pairs spell the word from one end, and the partner from the other. The lettering is
  those pairs' shapes and nothing else, each with its own tuning. They run from left to right, and
  don't overlap at the height of a small letter.
- Only tested: that a shape looks like its two letters and has ink at that height, and scaling and
  inking it. So are the words in the corners.

**Suggestions are ranked by their worst letter pair.**
- Proved: every word of the right length in the vocabulary is ranked, and no other. None comes before
  one whose worst pair is less strained. Ties go to the lower total strain, and then alphabetically.
- Only tested: loading the vocabulary, and working out how strained each pair of letters is.

**The turned view is the very same drawing rotated, and the printed front is that drawing upright.**
- Proved: the toy judges a shape by rotating it, and not by mirroring it. For two different letters,
  such as a and e, the shape for a/e turned over is the shape for e/a with its slider reversed.
- Only tested: the turned view and the printed front themselves, by screenshots and PDFs.

**Tuning a shape changes nothing else in the design.**
- Proved: both words stay as they were, and so do the other shapes' ways and leans.

**After Balance, no lean from 25 to 75 is better for any shape with a slider.**
- Proved: each such shape gets the best lean in that range, by the order in "Balancing" and the meters
  that Balance works out. It has no more meters that say "looks like" than it has at 50.
- Only tested: that those meters and sliders are the ones on the page, and that Balance stops the spin
  and takes under a second.

**Balance changes nothing else, and pressing it twice is the same as once.**
- Proved: it keeps the words, ways, writing, pen and paper, what's typed in the word's field, and the
  lean of each shape with no slider. A second press gives the same card.
- Only tested: that the strains and the list of partners stay as they were, and that a second press
  adds nothing to "Earlier tuning".

**Until a reload, no tuning is lost by leaving it.**
- Proved: the toy still holds every tuning after you change the words, open a kept card, balance,
  reset or go to an earlier tuning.
- Only tested: that you can get each one back, by returning to its words or by "Earlier tuning", and
  that typing a mistake costs none.

**No card is saved, printed, copied or kept while the word or the writing shows a mistake.**
- Proved: each of those first asks for the card, and gets it exactly when the word, both greetings and
  the message have no mistake. The shelf's Undo is the one exception. A mistake in the writing leaves
  the card's writing as it was, and typing in one of those three fields doesn't affect the other two.
- Only tested: what counts as a mistake, that the file or link has what's in the fields, and that no
  button saves by some other means. So are the note, the look of the buttons, and the browser's own
  Print.

**The greetings, lettering and corner words never touch each other or the border.**
- Proved: the card has separate spaces inside its border for each greeting and for the lettering
  between them. The size that's worked out for each fits its space, with any pen.
- Only tested: that each is drawn in its space at that size, and that a single greeting is enough to
  make the lettering fit. So is everything about the corner words, and about a card with no greeting.

**None of the writing is cut off.**
- Proved: wrapping one typed line loses, splits and reorders none of its words.
- Only tested: the rest of this rule. All good text is accepted, and text that's over the limits in
  "Writing" is refused, and not shortened. Every line and character is drawn, and the message fits its
  quarter of the sheet.

**A link or a kept card brings back exactly its writing, letter forms and leans. A link with writing
that's cut short is refused.**
- Only tested: generated writing is read back from its link, which is also cut at every character.
  Every way of every pair is compared with a record. See "Changing the alphabet".

**A swipe that scrolls the page never changes a card's tuning.**
- Only tested: swipes from a slider, with one finger and two, on an emulated touch screen.

**Two kept cards whose writing would print differently never look or sound the same on the shelf.**
- Only tested: generated writing is read back from the shelf's text and spoken names, and cards that
  are nearly alike are compared by screenshot.

**You can see the control that you've tabbed to, in high contrast too, and the reason that your
partner was refused.**
- Only tested: every control, by Tab and Shift+Tab, and every kind of reason, in six sizes of window.
  test/contrast.py looks at each focus ring and each part of the page, in emulated light and dark
  contrast themes.

The proofs about spacing and fitting take it that the strokes have some width, and aren't enormous.
That too is only tested.

Tests also check that the ends of a slider give the two letters themselves, and that a link or the
shelf brings back the same card. Pictures are checked in two steps, on a few cards:

- **The PNG's pixels** are compared with a plain model of the card, for each pen.
- **Screenshots of the built site** are compared with that PNG by test/screens.py, which needs
  Python 3.10 or later. It looks at both views, on a desk and on a phone, and at the phone's
  preview, the shelf and both saved SVGs. It also sees that a tile and a partner's picture face the
  right way.

That script also prints to PDF on A4 and US Letter, with backgrounds on and off, and measures what's
on the sheet. Nothing has been tried on a real printer. It times Balance on twelve letters too.

To run every check:

    stet prove --thorough
    stet test --thorough --scripts    # without --scripts, this leaves out the screenshots, PDFs and timing

## How the lettering is made

Every letter has several forms, such as a small a and a capital A. To draw a pair, the toy turns a
form of one letter over and matches its strokes with the other's. Matched strokes are blended, and
the rest become hairlines. A simple reader then compares the result with the whole alphabet, both
ways up, to see how doubtful each reading is and what it might be mistaken for.

| In site/src | What it has |
|-|-|
| rules/ | Words, writing, designs, their drafts, the vocabulary and the ranking |
| shapes/ | The stroke letters, and the code that matches, blends, reads and balances them. The plain hand for writing |
| card/ | Spacing, pens, the card's layout and motion, its inside, its SVG file and its link |
| page/ | The page's state and views |

Trying every form against every other is too slow to do at each visit, so three ways for each pair,
picked from its twelve closest fits, are listed in shapes/ways.txt.

## Changing the alphabet

After changing the alphabet or the judging, run this line. A test fails until you do.

    stet run scripts/find_ways.stet > site/src/shapes/ways.txt

A link or a kept card names each way by its number, so a number must always stand for the same two
forms. Tests hold the toy to two records in shapes/, which that line doesn't touch:

- **promised_ways.txt** has the two forms of every way of every pair. A test fails if any way gets
  other forms, or another place among its pair's three.
- **promised_forms.txt** has the strokes of every form that a card can use, in its lettering or its
  corners. A test fails if one is renamed, removed or more than touched up, or if a letter gets
  another first form. A touch-up keeps the number of strokes, moves them by at most a tenth of a
  small letter's height on average, and leaves the form more like itself than like any other.

If one of those tests fails, your edit would redraw a card that someone already has. Give up the
edit, and **never change a record to match it.** Many ways are nearly tied, so even a slight
touch-up can reorder them, and is then refused too.

Greetings and messages are drawn from shapes/plain_hand.txt, which has no part in the ambigram and
isn't held to a record.

## Stet's parts

The page uses the starter's look, icons, toasts and tooltips. It leaves out these, which might have fitted:

- **extra/data_table,** since the partners are a list of buttons whose order is a rule, and mustn't
  be sorted another way.
- **widgets/combobox,** since the partners stay on show, and aren't found by typing.
- **extra/undo,** since tuning is kept for each pair of words, and not as one history. Going back to
  one card's tuning shouldn't undo the work on the others. Replaced writing needs only a toast.
