# Reviews

## 2027-01-09, of 5f87f64

**No bug found.**

### For the owner to decide

README.md allows each of these, but they can cost someone their work with no warning. All were seen
in Chromium. The worst is first.

1. **A removed card's writing can vanish with no Undo.** Keep two cards with different messages. Open
   one from the shelf, and then remove it, as you might before keeping a better version. Wait ten
   seconds for that notice to go, and open the other card. The first message is now nowhere, and no
   Undo is offered, because it "came from the shelf". Should Undo be offered whenever the shelf no
   longer has the writing?
2. **A reload during a mistake loses everything typed after it.** Type "Dear Mom: happy birthday, and
   all my love" as the message, a key at a time, and reload. The field has "Dear Mom", shows no
   mistake, and can be printed. Should the text outlast a reload as it was typed?
3. **A reload loses the tuning of every card but the current one.** Balance home / away, type "mom",
   reload, and type "home". Its sliders are back at 50. The owner has accepted this before.
4. **An older link that has lost its last digit opens as another card.**
   `?card=home-away-quill-cream-hints-0.50-0.61-0.50-0.6` opens with shape 4 at 6, where 64 was sent.
   It can't be told from a whole link, and no new link is of this kind.

### What was tried

All of this was on the built site in Chromium, apart from the last two items.

- **Balance,** on all 2,003 ways of a pair that have a slider. Each lean was the one that a hunt along
  the page's own meters found, and the captions agreed with the meters. Twelve letters took 0.3 s at
  most, even with 300 cards on the shelf. It was also pressed on a card that had been dragged upside
  down, and in windows from 320 to 1920 pixels wide.
- **About 50 odd words, greetings and messages:** accents, invisible characters, emoji, curly quotes,
  text that looks like a link's code, each limit and one past it, and a paste of 100 KB. Each
  card with writing came back from its address with the same strokes. A link with writing was cut at
  every character, and always refused.
- **Twelve random sessions of 150 steps,** mixing words, tuning, Balance, resets, mistakes, the shelf
  and Undo. The address gave the same card and tiles, and at the end "Earlier tuning" reached every
  tuning of the current words that had been left.
- **The shelf,** in two tabs, with storage full, and with seven notices of replaced writing. Also Back
  and Forward, saving during a mistake, and the widest writing as a PDF on A4 and US Letter.
- **The corner words,** on 360,000 generated cards with the tallest shapes. Only the third way of k
  with t was shrunk, and by 14.4% at most.
- **What's called proved.** In a scratch copy, these six slips left all 90 claims proved, though a
  test caught each: cutting a long greeting short, dropping a message's later lines, skipping the
  check on a long message, allowing 46 characters in a line, drawing a greeting over the lettering,
  and making no room for a second greeting that's by itself.
