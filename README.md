# Words That Turn Over

This is a toy for making a greeting card with an ambigram, which is lettering that reads as a second
word when it's upside down. "home" turns over into "away", and "hello" into "alley". You type a
word, choose its partner, tune the lettering until it reads both ways, and print a card to fold.

## Make a card

You need Stet, and node 22.15 or later. Run this in the project's folder, and open
http://127.0.0.1:8080. The toy has only been tried in Chromium.

    stet run --watch

1. **Type a word.** Replace "home" with `hello`. Words of up to six letters work best.
2. **Try a partner.** The toy has already chosen the best one, "alley". The number beside each
   partner is the *strain* on its worst pair of letters, from 0 for a perfect match to 100. Click
   the card to see it turn over.
3. **Tune each shape.** A shape stands for two letters, and its two meters say how clear each is.
   Its slider sets its *lean* toward one letter or the other, and the pictures below that are three
   *ways* to draw it. Press "Balance" to set all of the sliders. The last one moves from 50 to 61,
   and its second meter goes from "fair a" to "clear a".
4. **Add your writing.** Type `Just saying` as the first greeting, `See you at the bowling` as the
   second, and `Saturday at seven. Bring socks!` as the message.
5. **Finish and save.** Choose the Brush and the pink paper, Rose, and press "Print card". Fold the
   sheet's left half behind, and then its top half.

The front now says "Just saying hello" one way up, and "See you at the bowling alley" the other, and
the message is inside. You can also save the front as a PNG, an SVG or an SVG that spins, copy a
link to the card, or keep it on a shelf in your browser.

## The rules, and how they're checked

A proof covers one of the toy's calculations, for every input on which it finishes. For every rule,
it's only tested that the controls use those calculations, that the browser shows their results, and
that nothing crashes.

**Both words have the same length.**
- It's proved that words of different lengths can't make a card, and that any two of the same length
  can.
- Reading a typed word, and the sentences that refuse one, are only tested.

**The first letter pairs with the partner's last.**
- It's proved that the pairs spell the word from one end, and the partner from the other. The
  lettering is those pairs' shapes and nothing else, each with its own tuning. At the height of a
  small letter, each shape's strokes are to the right of the earlier shapes'.
- It's only tested that a shape has ink at that height, looks like its two letters, and is one of
  them at each end of its slider. Scaling and inking it, and the corner words, are only tested too.

**Suggestions are ranked by their worst letter pair.**
- It's proved that every word of the right length in the vocabulary is ranked, and no other. None
  comes before one whose worst pair is less strained. Ties go to the lower total strain, and then
  alphabetically.
- Loading the vocabulary, and working out each pair's strain, are only tested.

**The turned view is the very same drawing rotated, and the printed front is that drawing upright.**
- It's proved that the toy's half turn of a shape is a rotation, and not a mirror image. For two
  different letters, such as a and e, the shape for a/e turned over is the shape for e/a, in the
  same way and with its slider reversed.
- It's only tested that the meters use that turn. So are the turned view and the printed front.

**Tuning a shape changes nothing else in the design.**
- It's proved that both words, and the other shapes' ways and leans, are kept.

**Balance gives each slider its best lean from 25 to 75, and changes nothing else.** The best lean
has the fewest meters that say "looks like". A tie goes to the lean whose shorter meter is longest,
in whole percents, then to the one nearest to 50, and then to the lower.
- It's proved that each shape with a slider gets that lean, by the meters that Balance works out,
  and so has no more "looks like" than it has at 50. Balance keeps the words, ways, writing, pen and
  paper, what's typed in the fields, and the lean of a shape with no slider. A second press gives
  the same card.
- It's only tested that those meters are the page's, that the strains and partners don't change,
  that a second press adds no earlier tuning, and that Balance takes under a second.

**No tuning is lost until a reload, which keeps only the shelf and the card on show.** That card
comes back with the last good text of each field. Until then, two words come back as you last tuned
them. If Balance, a reset or a kept card replaces some tuning, "Earlier tuning" brings it back, and
each press shows the next for those two words.
- It's proved that the toy still holds every tuning after you change the words, open a kept card,
  balance, reset or go to an earlier tuning.
- It's only tested that you can get each one back, and what a reload keeps.

**While the word or the writing shows a mistake, no card is saved, printed, copied or kept.** An
empty word is a mistake, and a refused partner isn't. The field says why, and the card keeps that
field's last good text. The six buttons look unavailable, under a note that names each wrong field
and says why, and the browser's own Print gives only that note. Nothing else is blocked or lost. You
can still turn, tune, balance and restyle the card, and the address follows it. A PNG that was
already being made arrives, and Undo puts a removed card back.
- It's proved that saving, printing, copying and keeping each ask for the card first, and get it
  exactly when none of the four fields has a mistake. The one exception is that a notice's button,
  such as Undo, may put a card on the shelf. A mistake in a greeting or the message doesn't reach
  the card's writing, and typing in one of those three fields doesn't affect the other two.
- The rest is only tested, including what counts as a mistake, that the file or link has what's in
  the fields, and that no button saves by some other means.

**The greetings, lettering and corner words never touch each other or the border.**
- It's proved that a card with a greeting has separate spaces inside its border, for each greeting
  and for the lettering. The size that's worked out for each fits its space, with any pen.
- It's only tested that each is drawn in its space at that size, and that a single greeting is
  enough to make the lettering fit. So is everything about the corner words, and about a card with
  no greeting.

**None of the writing is cut off.** Text that's too long is refused, and not shortened.
- It's proved that wrapping one typed line loses, splits and reorders none of its words.
- It's only tested that all good text is accepted, that every line and character is drawn, and that
  the message fits its quarter of the sheet.

The remaining rules are only tested.

**A link or a kept card brings back exactly its card,** with the same writing, letter forms and
leans, though a touch-up to a form's own strokes may show.

**A link that has been cut short is refused,** and a notice says so. The exception is an older link,
which ends in a number, and still opens if it has lost only part of that number.

**A swipe that scrolls the page never changes a card's tuning.** A finger sets a slider by a tap or
a sideways drag.

**Two kept cards whose writing would print differently never look or sound the same on the shelf.**

**You can see the control that you've tabbed to,** in high contrast too, and the reason that your
partner was refused.

## Fine points

### Words and shapes

A word has 2 to 12 letters. Case is ignored, and common accents are dropped, but other letters, such
as ß and æ, are refused. The toy suggests partners from about 9,400 words, and many long words have
no good one. You can also type your own, or pair the word with itself. Such a card says that word
both ways up, but needn't look the same both ways, as with the g of "magic".

Strain is the toy's estimate, tuned by eye, and you may read a shape differently. It's judged at the
middle of the slider, where every slider starts, so only the meters follow the lean. When a meter
says "looks like", the caption for that reading says what the word may look like. Balance can't cure
all of those. It stops at 25 and 75, since further out one letter all but vanishes.

### The card on the page

You can click the card to turn it over, or drag it around. Unless your device asks for less motion,
it spins until you change its words, shapes or writing, or press Balance, even if no slider moves.
The address follows the card, a third of a second behind.

In high contrast (forced colors), everything but the card and the paper swatches takes the theme's
colors, and the chosen partner and ways have those reversed.

The third way of k with t can reach a corner word, and the lettering is then drawn up to 15% smaller.
You can see that at `?card=keep-mmmt-2.66-0.50-0.50-0.50-marker-cream-hints`.

### Writing

- **A greeting** has 30 characters at most. It's centered above the lettering when the card is held
  its way. Tall lettering shrinks to make room, and so does a wide greeting.
- **The message** is printed, but isn't in a saved picture. It keeps typed line breaks, and wraps at
  spaces into six lines of 36 characters at most. Blank lines count, but are dropped from either
  end. Its lines all shrink together, until the widest fits.
- **The pen draws** capitals, small letters, digits, spaces and `. , ! ? ' & -`. As in a word, accents
  and invisible characters are dropped. ‘ and ’ become ', and a tab or a no-break space is a space.
  Runs of spaces become one, and go from a line's ends. Characters are counted after that, and any
  other character is a mistake.

The writing belongs to the card, so it stays when the words or tuning change, and affects neither.

### The shelf

Cards that differ only in writing are different cards. A kept card has its greetings in its picture,
and its whole message under its name, in the lines that would be printed. A line that has to wrap
further is indented, and a word that has to break is indented more. Its buttons' spoken names go on
with each text that isn't empty, as in "Open home / away, second greeting: Bye, message: For Ann /
Love, Bob". A blank line is both shown and spoken.

If opening a kept card replaces writing that didn't itself come from the shelf, a notice offers Undo
until it's dismissed. That brings back only the three fields for writing, mistakes too. Anything that
you've typed in the meantime gets an Undo of its own.

### Printing

"Print card" and the browser's own Print give one landscape page, for A4 or US Letter. The front is
upright in the bottom right quarter, at least 120 mm wide, and the message is upside down in the top
left. Both keep 8 mm from the edges and folds, if the dialog's scale and margins are left alone.
Nothing has been tried on a real printer.

### Limits

- Removing a kept card gives up its writing, once that notice's Undo has gone.
- Touching the card stops its spin, even to scroll.
- Very large text may spill sideways on a phone.
- A tap on a slider sets it, even if it was only meant to stop the page from gliding.
- With more than three notices showing, one may cover the focused control until it's dismissed.

## How the code is arranged

The toy is written in Stet, whose pages are experimental. `stet release` writes it to site/dist.

| In site/src | What it has |
|-|-|
| rules/ | Words, writing, what's typed in their fields, designs and drafts, the ranking, and a finger on a slider |
| shapes/ | The stroke letters, the code that matches, blends, reads and balances them, and the plain hand for writing |
| card/ | Spacing, pens, the card's layout, frames and motion, its inside, its SVG file and its link |
| page/ | The page's state in studio.stet, its sentences about mistakes in wording.stet, and its views |

Every letter has several forms, such as a small a and a capital A. To draw a pair, the toy turns a
form of one letter over and matches its strokes with the other's. Matched strokes are blended, and
the rest become hairlines. A simple reader then compares the result with the whole alphabet, both
ways up, to see how doubtful each reading is and what it might be mistaken for.

Trying every form against every other is too slow to do at each visit, so three ways for each pair,
picked from its twelve closest fits, are listed in shapes/ways.txt.

## Running the checks

    stet prove --thorough
    stet test --thorough --scripts

The proofs about saving, and about what Balance keeps, rely on Stet's experimental model of a page.
Those about spacing and fitting take it that the strokes have some width and aren't enormous, which
is only tested.

Spec functions and the tests' slow models look like the code that they check, on purpose. Keep them
separate from it, with their own numbers. One such model checks the PNG's pixels, for each pen.
Generated writing is read back from links and from the shelf. Swipes are tried with one finger and
two on an emulated touch screen, and the focus is followed in six sizes of window.

`--scripts` adds two checks of the built site, which need Chromium and Python 3.10 or later:

- **test/screens.py** compares screenshots and both saved SVGs with the PNG, for a few cards, on a
  desk and on a phone. It also compares kept cards that are nearly alike, measures PDFs of the sheet
  on both papers, and times Balance on twelve letters.
- **test/contrast.py** looks at each focus ring and each part of the page, in emulated light and dark
  contrast themes.

## Changing the alphabet

After changing the alphabet or the judging, run this line. A test fails until you do.

    stet run scripts/find_ways.stet > site/src/shapes/ways.txt

A link or a kept card names each way by its number, so a number must always stand for the same two
forms. Tests hold the toy to two records in shapes/, which that line doesn't touch:

- **promised_ways.txt** has the two forms of every way of every pair. A test fails if any way gets
  other forms, or another place among its pair's three.
- **promised_forms.txt** has the strokes of every form that a card can use, in its lettering or its
  corners. A test fails if one is renamed, removed or more than touched up, or if a letter gets
  another first form. A touch-up keeps the number of strokes, moves them by at most a tenth of a
  small letter's height on average, and leaves the form more like itself than like any other.

If one of those tests fails, your edit would redraw a card that someone already has. Give up the
edit, and **never change a record to match it.** Many ways are nearly tied, so even a slight
touch-up can reorder them, and is then refused too.

Greetings and messages are drawn from shapes/plain_hand.txt, which has no part in the ambigram and
isn't held to a record.

## Stet's parts

The page uses the starter's look, icons, toasts and tooltips. It leaves out these, which might have fitted:

- **extra/data_table,** since the partners are a list of buttons whose order is a rule, and mustn't
  be sorted another way.
- **widgets/combobox,** since the partners stay on show, and aren't found by typing.
- **extra/undo,** since tuning is kept for each pair of words, and not as one history. Going back to
  one card's tuning shouldn't undo the work on the others. Replaced writing needs only a toast.
