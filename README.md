# Words That Turn Over

A toy for making ambigrams. Type a word, find another that it can become upside down, and tune
lettering that hovers between the two. "home" turns over into "away", and "hello" into "alley".
Write a greeting for each way up and a message for the inside, and print a card to fold.

    stet run --watch    # serves it at http://127.0.0.1:8080
    stet release        # writes the site to site/dist

It's written in Stet, whose pages are experimental. It has only been tried in Chromium.

## Using it

1. **Type a word** of 2 to 12 letters. Case is ignored, and common accents are dropped. Other
   letters, such as ß and æ, are refused. While the field shows a mistake, or is empty, the last
   good card stays on show. You can turn, tune and restyle it, and the address follows it.
2. **Try a partner** from about 9,400 words, or type your own, or pair the word with itself. Each
   pair of letters has a strain, from 0 for a perfect match to 100. A word that's paired with itself
   says that word both ways up, but needn't look the same both ways, as with the g of "magic".
3. **Tune each shape.** Slide it toward either letter, or pick one of its three ways of being drawn.
   The meters under a shape follow its slider. Its strain doesn't, since that's judged at the middle.
   When a meter says "looks like", the caption for that reading says what the word may look like.
   "Balance" sets all of the sliders in one press. See "Balancing".
   Tuning is remembered while you try other words and partners, until the page is reloaded.
   Only the current card and the shelf outlast a reload, so put work that you want on the shelf.
   If Balance, a reset or a kept card replaces some tuning, "Earlier tuning" brings it back. With
   several for the same two words, each press shows the next.
4. **Add your writing,** if you like. See "Writing".
5. **Finish and save.** Choose a pen and paper. Save a PNG, an SVG or an SVG that spins, print the
   card, copy a link, or keep the card on a shelf in your browser. The address follows the card, a
   third of a second behind. A link that has been cut short is refused, unless it's of the older kind
   that ends in a number, and has lost only part of that number. A link or a kept card always opens
   with the writing, letter forms and leans that it was made with, though a touch-up to a form's own
   strokes may show.

Nothing can be saved, printed, copied or kept while the word or any of the writing shows a mistake.
The six buttons look unavailable, and a note above them names each field that's wrong, and says why.
A refused partner blocks nothing. Nor does a mistake take back what you did before it: a PNG that
was already being made still arrives, and Undo still puts a removed card back on the shelf.

Click the card to turn it over, or drag it around. It spins until you change its words, shapes or
writing, unless your device asks for less motion.

Strain is the toy's estimate, tuned by eye, and you may read a shape differently. Words of up to
six letters work best, and many long ones have no good partner.

## Balancing

Every slider starts in the middle, and nothing is balanced until you press "Balance". For each shape
that has a slider, it picks a whole lean from 25 to 75, since further out one letter all but
vanishes. It prefers, in this order:

1. The fewest meters that say "looks like".
2. The longest shorter meter of the two, in whole percents as they're drawn.
3. The lean nearest to 50.
4. The lower lean.

Each shape is judged in the way that it's drawn now, and keeps that way. A shape with no slider is
left alone. Not every "looks like" can be cured, and you can go on sliding afterwards. The button is
always available, even while a field shows a mistake. It stops the spin even if no slider moves.

## Writing

- **A greeting for each way up** has 30 characters at most. It's centered above the lettering when
  the card is held its way. Tall lettering shrinks to make room, and so does a wide greeting.
- **The message** goes inside, so it's printed, but isn't in a saved picture. It keeps typed line
  breaks, and wraps at spaces into six lines of 36 characters at most. Blank lines count, but are
  dropped from either end. Its lines all shrink together, until the widest fits.
- **The pen draws** capitals, small letters, digits, spaces and `. , ! ? ' & -`. As in a word, accents
  and invisible characters are dropped. ‘ and ’ become ', and a tab or a no-break space is a space.
  Runs of spaces become one, and go from a line's ends. Characters are counted after that.
- **Anything else is a mistake.** Its field says why, and the card keeps that field's last good text.

**The lettering never touches a corner word,** even on a card with no greeting, or from an old link.
Where it would, it's drawn up to 15% smaller, with the same forms and leans. That only happens with
the third way of k with t, as in `?card=keep-mmmt-2.66-0.50-0.50-0.50-marker-cream-hints`.

The writing stays when the word, partner or tuning changes, and changes none of them. Cards that
differ only in writing are different cards. If opening a kept card replaces writing that didn't
itself come from the shelf, a notice offers Undo until it's dismissed. That brings back all three
fields, mistakes too, and leaves the kept card's words, tuning and paper. Anything that you've typed
in the meantime gets an Undo of its own.

## Printing

"Print card" and the browser's own Print give one landscape page, for A4 or US Letter. Fold its left
half behind, and then its top half behind. The front is upright in the bottom right quarter, at least
120 mm wide, and the message is upside down in the top left. Both keep 8 mm from the edges and folds,
if the dialog's scale and margins are left alone. During a mistake, the browser prints only the note.

## The rules that it keeps

| Rule | Proved | Only tested |
|-|-|-|
| Both words have the same length. | No design can hold words of different lengths, and any two words of one length make a design. | The messages that refuse a partner or a damaged link. |
| The first letter pairs with the partner's last. | A design's pairs spell the word from one end, and the partner from the other. The card's lettering is inked from those pairs' shapes and nothing else, in that order, each with its own tuning and moved only sideways. At the height of a small letter, each shape is set to the right of all those before it. | That a pair's shape looks like its two letters. That shapes have ink at that height, and coordinates small enough for the proof of their spacing. Scaling and inking the strokes, and showing them. |
| Suggestions are ranked by their worst letter pair. | The ranking has exactly the given words that are the right length, each with the table's strain for every pair. None comes before another whose worst pair is less strained. Ties go to the lower total strain, and then alphabetically, whatever order the vocabulary is in. | Loading the vocabulary, working out the table of strains, and showing the list. |
| The turned view is the very same drawing rotated, and the printed front is that drawing upright. | The half turn that the toy uses to fit and judge shapes is a rotation, and not a mirror image. Turned that way, a shape for two different letters is exactly the shape for those letters the other way round, with its slider reversed. Nothing is proved about what the browser shows. | Each is an SVG `<use>` of the card, greetings included, and turning the card changes no stroke. In screenshots, the view is the saved PNG rotated by 180°. In a PDF, the front has just the card's strokes. |
| Tuning a shape changes nothing else in the design. | It leaves both words and the other shapes' settings as they were. | That each control tunes its own shape. |
| After Balance, no lean from 25 to 75 is better for any shape with a slider. | Each such shape gets a lean in that range, and no other in it is better by the order in "Balancing", going by the meters that Balance works out for the shape's way. None ends up with more of them saying "looks like" than it has at 50. | That those are the meters that the tile draws, and that the same shapes have sliders there. That the button calls Balance, stops the spin and takes under a second. |
| Balance changes nothing else, and pressing it twice is the same as once. | It keeps both words, every way, the lean of each shape with no slider, the pen, the paper, the writing and what's typed for the word. Balancing a balanced design gives that design again. | That the strains and the list of partners stay as they were, and that a second press leaves "Earlier tuning" as it was. |
| Until a reload, no tuning is lost by leaving it. | Changing the words, opening a card, balancing, resetting and going to an earlier tuning all keep every design that was there before. | That the page's controls go through those steps, that a word or partner comes back as it was left, that "Earlier tuning" reaches each of the others, and that typing a mistake costs no tuning. |
| No card is saved, printed, copied or kept while a field shows a mistake. | A control only downloads a file, opens the print dialog, copies a link or puts a card on the shelf once it has asked for the card and been given it, apart from the shelf's Undo. It's given the card on show, exactly when none of the four fields has a mistake. A mistake in the writing leaves the card's writing as it was, and typing in one of its fields changes neither of the others, nor clears their mistakes. | What counts as a mistake, that the card's word and writing are then the fields', and that the file or link is of that card. That no control goes around the four calls that the proof watches. The note, that the buttons are marked unavailable, and that the browser's own Print gives only the note. |
| The greetings, lettering and corner words never touch each other or the border. | Each greeting is scaled so that its strokes fit its strip, allowing for the pen's width and slant. On a card with a greeting, the lettering is scaled to fit between the two strips. Those three spaces are apart, and inside the border. | That the corner words are outside those spaces, and all of a card with no greeting. That coordinates are small enough for the proof, and that the lettering has some width. Inking the strokes at that scale and place. |
| None of the writing is cut off. | Wrapping a typed line loses, splits and reorders none of its words, and no line could have taken the next word. A message is only accepted if it wraps into six lines of 36 characters at most, and no greeting has more than 30. | That all good text is accepted. Tidying it, splitting it into words and joining them again. That every character is drawn, and that the message fits its quarter of the sheet. |
| A link or a kept card brings back exactly its writing, and a link with writing that's cut short is refused. | Nothing. | Generated writing is read back from its code, which is also cut at every character. |
| A link or a kept card always opens with the same letter forms and leans. | Nothing. | Every way of every pair, from both orders of the code, is compared with a record of its forms, and each form with a record of its strokes. See "Changing the alphabet". |

The proofs are about calls that finish, and those about saving and about what Balance keeps rely on
Stet's experimental model of a page. That drawing or balancing a card never panics is only tested,
as are reading a typed word and the words in the card's corners.

Tests also check that the ends of a slider give the two letters themselves, and that a link or the
shelf brings back the same card. Pictures are checked in two steps, on a few cards:

- **The PNG's pixels** are compared with a plain model of the card, for each pen.
- **Screenshots of the built site** are compared with that PNG by test/screens.py, which needs
  Python 3.10 or later. It looks at both views, on a desk and on a phone, and at the phone's
  preview, the shelf and both saved SVGs. It also sees that a tile and a partner's picture face the
  right way.

That script also prints to PDF on A4 and US Letter, with backgrounds on and off, and measures what's
on the sheet. Nothing has been tried on a real printer. It times Balance on twelve letters too.

To run every check:

    stet prove --thorough
    stet test --thorough --scripts    # without --scripts, this leaves out the screenshots, PDFs and timing

## How the lettering is made

Every letter has several forms, such as a small a and a capital A. To draw a pair, the toy turns a
form of one letter over and matches its strokes with the other's. Matched strokes are blended, and
the rest become hairlines. A simple reader then compares the result with the whole alphabet, both
ways up, to see how doubtful each reading is and what it might be mistaken for.

| In site/src | What it has |
|-|-|
| rules/ | Words, writing, designs, their drafts, the vocabulary and the ranking |
| shapes/ | The stroke letters, and the code that matches, blends, reads and balances them. The plain hand for writing |
| card/ | Spacing, pens, the card's layout and motion, its inside, its SVG file and its link |
| page/ | The page's state and views |

Trying every form against every other is too slow to do at each visit, so three ways for each pair,
picked from its twelve closest fits, are listed in shapes/ways.txt.

## Changing the alphabet

After changing the alphabet or the judging, run this line. A test fails until you do.

    stet run scripts/find_ways.stet > site/src/shapes/ways.txt

A link or a kept card names each way by its number, so a number must always stand for the same two
forms. Tests hold the toy to two records in shapes/, which that line doesn't touch:

- **promised_ways.txt** has the two forms of every way of every pair. A test fails if any way gets
  other forms, or another place among its pair's three.
- **promised_forms.txt** has the strokes of every form that a card can use, in its lettering or its
  corners. A test fails if one is renamed, removed or more than touched up, or if a letter gets
  another first form. A touch-up keeps the number of strokes, moves them by at most a tenth of a
  small letter's height on average, and leaves the form more like itself than like any other.

If one of those tests fails, your edit would redraw a card that someone already has. Give up the
edit, and **never change a record to match it.** Many ways are nearly tied, so even a slight
touch-up can reorder them, and is then refused too.

Greetings and messages are drawn from shapes/plain_hand.txt, which has no part in the ambigram and
isn't held to a record.

## Stet's parts

The page uses the starter's look, icons, toasts and tooltips. It leaves out these, which might have fitted:

- **extra/data_table,** since the partners are a list of buttons whose order is a rule, and mustn't
  be sorted another way.
- **widgets/combobox,** since the partners stay on show, and aren't found by typing.
- **extra/undo,** since tuning is kept for each pair of words, and not as one history. Going back to
  one card's tuning shouldn't undo the work on the others. Replaced writing needs only a toast.
