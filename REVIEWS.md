# Reviews

## 2027-01-09, of c61a807

One small bug, and none in the swing, the marks, the scores or removing a word.

### What was tried

All of it was on the built page in Chromium, by key, mouse and touch events, except the sweep.

- About 3,000 random steps in all eight playgrounds, against a separate model: queueing, removing, taking back, watching again, changing playground and reloading, also in the middle of a word. Words, marks, heights, stars, the focus, and the list's rows and outcomes all agreed.
- The length of a beat on the real clock, with a word queued meanwhile.
- Typing in the middle of a word, an input method, accents, thirteen letters, and pasting several lines, 100,000 letters or a ride of 2,075 words, which took 2 s.
- Double clicks, double taps and held keys, on the bins, the list and the result's buttons.
- Two windows, scores cut short, and storage that fills up and is then freed. Windows from 320 to 1280 wide.
- A sweep of about 17,000 positions, on a copy of the search for signs. It found no way missed beyond README.md's limit.

### Bugs

**1. After the list is scrolled with the wheel, the forecast is for the wrong word.**

- **Input.** With nothing saved, in a window of 1280 by 800, point at BANANA in the Back Garden's list. Turn the wheel down a notch without moving the mouse. The pointer is now on MOON.
- **Right answer.** The chart draws MOON, and the sentence is "2 of 4 would help. Ends at 0°." README.md says that the forecast is "for the word under the pointer".
- **What it did.** The chart still drew BANANA, which had scrolled out of sight, and the sentence was still "6 of 6 would help. Reaches the apple. Ends at 36°." A click then queued MOON. It stays wrong until the mouse moves, though MOON's own row rightly says 0°. Search results do the same: with `B` typed, the pointer was on BAT and the forecast was for BE.

### For the owner to decide

The first three are gaps that README.md names.

1. **Should the page say "take back a word" when she can go on and finish?** At the Seaside, queue KALEIDOSCOPE, SKATEBOARD, MARSHMALLOW. It says "She has no safe way from here, so take back a word", and gives no signs. Yet she'd accept 944 words, and CLEMENTINE, ABIDE, CAULIFLOWER finishes for two stars. The signs keep within 90° all through a beat, while words are refused only by where each beat ends.
2. **Should a second window replace a ride without a warning?** Open the Back Garden in two windows. Queue MOON, CAT, APPLE, LEMON, EMU in one, and then OPERA in the other, which still shows no words. Reload the first. It has OPERA alone, and the five words can't be got back.
3. **Should a removal be refused?** This is README.md's open question. Both of its examples are refused as it says, so the player has to take back and retype, which the ticket wanted to avoid.
4. **Should Escape let go of the word that the arrows are on?** Type CAT, and press Down twice, Escape and Enter. It queues CATCH, which is still outlined. With the pointer on CAT in place of Escape, the field and the forecast are both CAT's, and Enter still queues CATCH.

## 2027-01-09, second review, of 9e0a9db

One bug that loses scores, though it takes full storage and a second window, and two small ones. The code is as the first review saw it, so its bug and its questions still stand.

### What was tried

All of it was on the built page in Chromium. Nothing was tried on a real phone or with a screen reader.

- A score that can't be saved, followed by Watch again, another win, or a second window. Storage that's blocked altogether.
- Leaving in the middle of a word and coming back by the Back button, after another window had scored.
- Keys and clicks that pile up while the page is busy, and 200 changes of playground.
- Undo and redo in the field, pasting in front of a word, and tapping the list or a button while an input method is composing.
- Opening and closing a row by mouse while the arrows are on another, and arrowing past the sixtieth row.
- Typing after a click elsewhere on the page, the focus as she steps off, and Copy result.
- Dark mode, high contrast, a phone on its side, short windows, and queues of several lines.

### Bugs

**1. After one score fails to save, a second window can stop the first from saving any more, with no new warning.**

- **Input.**
  1. With nothing saved, queue BANANA, ANIMAL. Before she steps off, fill the site's `localStorage` with a key of junk. The page rightly says "Your changes couldn't be saved on this device." Dismiss that, and delete the junk.
  2. Open a second window. The ride comes back there, and scores. Leave the page in that window.
  3. In the first window, press Next playground, queue FANTASTIC, SPAGHETTI, IMPORTANT, and let her step off.
  4. Press Try again, and reload.
- **Right answer.** The School Yard has three stars. README.md says that best rides are saved in the browser, and the browser has room again. Without step 2 they are saved.
- **What it did.** It showed three stars and no warning at step 3, but didn't save the score. After the reload the School Yard had no stars and no words. In another run, two wins in a row went unsaved, and the first window never showed the stars that the second had earned. A ride that's left alone does come back after the reload, so it's Try again that made the loss final.

**2. In dark high contrast, the Sound button can hardly be seen while the sound is on.**

- **Input.** Open the page with `forced-colors: active` and a dark scheme, as Windows' high contrast gives. Here they were emulated.
- **Right answer.** The button is as plain to see as Help beside it. The sound starts on, and this is the only way that the page gives to silence it.
- **What it did.** It drew the icon in #2d2a32 on black, a contrast of 1.5 to 1. It turns white only once the sound is off.

**3. Undo in the field does nothing to lower-case typing, and Redo then adds letters.**

- **Input.** With nothing saved, type `cat moo` in lower case. Press Ctrl+Z three times, and then Ctrl+Shift+Z.
- **Right answer.** Undo takes letters off and Redo puts them back, as they do when the same is typed in capitals. At the least, no letter appears that wasn't typed.
- **What it did.** The field stayed at MOO for all three, and then became MOOMM.

### For the owner to decide

1. **Should the queue scroll to the word that she's on?** On a wide screen it has room for two lines and the letters of a third, and stays at its top. At 1024 by 700, play the Midnight Oak's own solution: QUEUEING, DRAGONFLY, SCREECHING, EERIE, EARTHQUAKE, MYSTERIOUS. The marks under the last two words are out of sight. A fourth line is hidden altogether, bins and all, until the player scrolls. The chart still shows the marks.
2. **Should a player be able to see a best ride again?** README.md says "Your best rides … are saved", and their words are. But win the Back Garden, reload and go back to it, and there are only its stars. The words can't be got back to improve on, and the count shows only after another win.
3. **Should Start over be undoable?** It's right beside Take back. One click dropped five words and their saved copy, without asking.
4. **Should a hint work when it's pasted?** It reads "BANANA, ANIMAL", but a comma is a sign. Pasting that leaves `BANANA<` in the field, drops ANIMAL, and says "That's a rhythm."
5. **Should the chart show all of a twelve-letter word on the smallest phones?** At 320 wide, type THUNDERSTORM in the School Yard. The T and half of the H are off the left edge, while four signs show on the right. At 360 it fits.
