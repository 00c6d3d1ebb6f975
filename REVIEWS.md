# Reviews

## 2027-01-09, of c61a807

One small bug, and none in the swing, the marks, the scores or removing a word.

### What was tried

All of it was on the built page in Chromium, by key, mouse and touch events, except the sweep.

- About 3,000 random steps in all eight playgrounds, against a separate model: queueing, removing, taking back, watching again, changing playground and reloading, also in the middle of a word. Words, marks, heights, stars, the focus, and the list's rows and outcomes all agreed.
- The length of a beat on the real clock, with a word queued meanwhile.
- Typing in the middle of a word, an input method, accents, thirteen letters, and pasting several lines, 100,000 letters or a ride of 2,075 words, which took 2 s.
- Double clicks, double taps and held keys, on the bins, the list and the result's buttons.
- Two windows, scores cut short, and storage that fills up and is then freed. Windows from 320 to 1280 wide.
- A sweep of about 17,000 positions, on a copy of the search for signs. It found no way missed beyond README.md's limit.

### Bugs

**1. After the list is scrolled with the wheel, the forecast is for the wrong word.**

- **Input.** With nothing saved, in a window of 1280 by 800, point at BANANA in the Back Garden's list. Turn the wheel down a notch without moving the mouse. The pointer is now on MOON.
- **Right answer.** The chart draws MOON, and the sentence is "2 of 4 would help. Ends at 0°." README.md says that the forecast is "for the word under the pointer".
- **What it did.** The chart still drew BANANA, which had scrolled out of sight, and the sentence was still "6 of 6 would help. Reaches the apple. Ends at 36°." A click then queued MOON. It stays wrong until the mouse moves, though MOON's own row rightly says 0°. Search results do the same: with `B` typed, the pointer was on BAT and the forecast was for BE.

### For the owner to decide

The first three are gaps that README.md names.

1. **Should the page say "take back a word" when she can go on and finish?** At the Seaside, queue KALEIDOSCOPE, SKATEBOARD, MARSHMALLOW. It says "She has no safe way from here, so take back a word", and gives no signs. Yet she'd accept 944 words, and CLEMENTINE, ABIDE, CAULIFLOWER finishes for two stars. The signs keep within 90° all through a beat, while words are refused only by where each beat ends.
2. **Should a second window replace a ride without a warning?** Open the Back Garden in two windows. Queue MOON, CAT, APPLE, LEMON, EMU in one, and then OPERA in the other, which still shows no words. Reload the first. It has OPERA alone, and the five words can't be got back.
3. **Should a removal be refused?** This is README.md's open question. Both of its examples are refused as it says, so the player has to take back and retype, which the ticket wanted to avoid.
4. **Should Escape let go of the word that the arrows are on?** Type CAT, and press Down twice, Escape and Enter. It queues CATCH, which is still outlined. With the pointer on CAT in place of Escape, the field and the forecast are both CAT's, and Enter still queues CATCH.
