# Reviews

Nothing below is still open. The bugs and the scroll from a slider are fixed, and the owner has
accepted the rest, which README.md lists under "Limits".

## 2027-01-09, a second review, of 666b280

**Three bugs, all in what the page lets you see.** None gives a wrong card or loses work. They were
seen on the built site in Chromium. The worst is first.

### Bugs

1. **In high contrast, the sliders are invisible.**
   - Input: open the page with `forced-colors: active`, light or dark, as a Windows contrast theme
     sets it. It was emulated here, as under Rendering in DevTools.
   - Right: each slider and its meters can be seen. Sliding a shape is what SPEC.md's toy is for.
   - Seen: on home / away, there's only blank space between "o" and "a", and between "e" and "a",
     with no track or thumb. A click there still changes the lean. The meters' bars are gone too. The
     chosen partner's name and picture are white on pale peach, or black on dark brown, and can
     hardly be read. Five of the six paper swatches look the same.
2. **Shift+Tab leaves the message field hidden behind the card.**
   - Input: in a window of 1280 by 800, scroll to the bottom, click "Quill", press Shift+Tab, and
     type "Hello".
   - Right: the field that has the focus comes into sight, as the second greeting does.
   - Seen: the page doesn't scroll, even while you type. The field runs from 248 to 360 pixels down,
     and the card's panel covers everything down to 424. "Hello" goes into the message, and nothing
     on the screen shows it. It's the same at 1536 by 740.
3. **A partner can be refused with no reason in sight.**
   - Input: in a window of 1280 by 800, without scrolling, type "christmas". Give "bob" as a partner
     of your own, and press "Try it".
   - Right: you see that “bob” has 3 letters and needs 9. With "home", the reason is in sight.
   - Seen: the button seems to do nothing. The sentence starts 4 pixels below the window, until you
     scroll. It's the same at 1920 by 950, and with "congratulate" at 1920 by 1080. Both words have
     the note that even the best partner is tangled.

### For the owner to decide

1. **On a phone, a scroll that starts on a slider changes its lean, and nothing brings that back.** At
   390 pixels wide, open `?card=home-away-0.50-0.61-0.50-0.64-quill-cream-hints`. Put a finger near the
   left end of the first slider, and swipe straight up. The page scrolls, the lean goes from 61 to 5,
   and "Earlier tuning" stays unavailable. The card itself is out of sight by then. Chromium does this
   with any plain slider, so it isn't listed as a bug. Should a scroll leave the lean alone?
2. **A scroll that starts on the card stops its spin,** and can leave it upside down. It stays so
   while you write a greeting. README.md says that it spins until its words, shapes or writing change.
3. **Large text spills sideways on a phone.** With the browser's font size at 24 pixels, the page is
   435 wide in a window of 390, and "Reset shapes" runs off the edge. At 20 pixels it fits.

### What was tried

The first review covered Balance, odd text and cut links, so this one looked elsewhere. Touch and the
device's settings were emulated. No other browser, real phone or printer was tried.

- **Mouse, touch and keys:** a drag that ends off the card, two buttons or fingers at once, a double
  click on Remove, editing within a text, Ctrl+Z, an input method, sliders by key, and Tab both ways
  in six sizes of window.
- **The ranking,** against one worked out separately from ways.txt: the first twelve partners of 132
  words of every length, and all 2,084 partners of "thanks". There was no difference. With all of
  those on show, changing the pen took 1.9 s.
- **Shapes with no slider.** All 25 read "clear" both ways, even with a lean of 0 or 100 left in them.
- **Saved files.** The PNG matched the SVG on 60 random cards, most with leans at or near the ends.
- **Printing** from a scrolled phone, in high contrast, with a tooltip or a selection showing, and on
  Legal and A3. Each sheet passed test/sheet.py's measurements.
- **Links** with other parameters, a fragment, bad escapes or a full stop on the end. Also Back with no
  cached page and a slow script, and "Copy link" straight after a key, 30 times.
- **The shelf,** with storage blocked, cut short, or holding junk or the same card twice.

## 2027-01-09, of 5f87f64

**No bug found.**

### For the owner to decide

README.md allows each of these, but they can cost someone their work with no warning. All were seen
in Chromium. The worst is first.

1. **A removed card's writing can vanish with no Undo.** Keep two cards with different messages. Open
   one from the shelf, and then remove it, as you might before keeping a better version. Wait ten
   seconds for that notice to go, and open the other card. The first message is now nowhere, and no
   Undo is offered, because it "came from the shelf". Should Undo be offered whenever the shelf no
   longer has the writing?
2. **A reload during a mistake loses everything typed after it.** Type "Dear Mom: happy birthday, and
   all my love" as the message, a key at a time, and reload. The field has "Dear Mom", shows no
   mistake, and can be printed. Should the text outlast a reload as it was typed?
3. **A reload loses the tuning of every card but the current one.** Balance home / away, type "mom",
   reload, and type "home". Its sliders are back at 50. The owner has accepted this before.
4. **An older link that has lost its last digit opens as another card.**
   `?card=home-away-quill-cream-hints-0.50-0.61-0.50-0.6` opens with shape 4 at 6, where 64 was sent.
   It can't be told from a whole link, and no new link is of this kind.

### What was tried

All of this was on the built site in Chromium, apart from the last two items.

- **Balance,** on all 2,003 ways of a pair that have a slider. Each lean was the one that a hunt along
  the page's own meters found, and the captions agreed with the meters. Twelve letters took 0.3 s at
  most, even with 300 cards on the shelf. It was also pressed on a card that had been dragged upside
  down, and in windows from 320 to 1920 pixels wide.
- **About 50 odd words, greetings and messages:** accents, invisible characters, emoji, curly quotes,
  text that looks like a link's code, each limit and one past it, and a paste of 100 KB. Each
  card with writing came back from its address with the same strokes. A link with writing was cut at
  every character, and always refused.
- **Twelve random sessions of 150 steps,** mixing words, tuning, Balance, resets, mistakes, the shelf
  and Undo. The address gave the same card and tiles, and at the end "Earlier tuning" reached every
  tuning of the current words that had been left.
- **The shelf,** in two tabs, with storage full, and with seven notices of replaced writing. Also Back
  and Forward, saving during a mistake, and the widest writing as a PDF on A4 and US Letter.
- **The corner words,** on 360,000 generated cards with the tallest shapes. Only the third way of k
  with t was shrunk, and by 14.4% at most.
- **What's called proved.** In a scratch copy, these six slips left all 90 claims proved, though a
  test caught each: cutting a long greeting short, dropping a message's later lines, skipping the
  check on a long message, allowing 46 characters in a line, drawing a greeting over the lettering,
  and making no room for a second greeting that's by itself.
