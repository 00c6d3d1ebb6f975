# Pumping the Swing

This is a word game in a web page. A girl on a swing has nobody to push her, so she performs your words, one letter to a beat. She leans back on vowels and forward on consonants, and climbs when the spelling keeps time with the swing. A short swing likes BANANA, a longer one likes MOONBEAM, and the longest needs QUEUEING.

In each of eight playgrounds, you get her up to the prize on the branch, and then slow her down until she can step off, in as few words as you can.

## Win the first playground

The game is written in Stet, whose pages are experimental. With Stet and Node 22.15 or later, run this in the project's folder:

    stet run --watch

Then open http://127.0.0.1:8080. You start in the Back Garden, where the apple hangs at 36°, and she can step off at 6° or less.

1. Type `banana`. The sentence under the field says what it would do: "6 of 6 would help. Reaches the apple. Ends at 36°."
2. Press Enter. She performs the word, each letter gets a tick, and she takes the apple.
3. Now she has to slow down. Type `tomato`, and the sentence says "0 of 6 would help. Ends at 72°." That's the wrong rhythm, so press **Clear**.
4. Type `animal`, which starts on a vowel. The sentence says "6 of 6 would help. Steps off at 0°."
5. Press Enter. Six beats later the page says "Right on par!" and "She got the apple and stepped off in 2 words." That earns three stars, and **Next playground** takes you to the School Yard.

When no word comes to mind, pick one from the list, where each shows what would come of it. The chart draws that beat by beat, and then gives *signs* for a rhythm that would suit her next, with `<` for a vowel and `>` for a consonant. **Her signs** searches for words with that rhythm, and **Hint** gives one word away.

## What is proved, and what is only tested

    stet prove           # proves the claims
    stet test            # runs the tests, which need Chromium
    stet test --scripts  # also runs the scripts in test/, which need Python 3.10 or later

### Proved

The compiler proves these for every input. [The rules](#the-rules) give the details.

- **Letters.** Each has the right lean and mark, lasts exactly one beat of the game's clock, and starts where the last one left her. Words with the same vowel pattern have the same effect and marks from the same position. The picture is given the letter that she's on, and is never told of the prize before the beat that wins it, but always is afterward.
- **Her words.** A word is accepted, or removed, exactly when the rules allow. A refusal changes nothing, and its reason is true. Taking back and removing leave the earlier words as they were. A removal takes out just one word, gives the later ones fresh marks, and puts her where the rules say. Watching again changes no word.
- **Finishing.** No ride finishes until she has reached the branch and is low enough. The first word that leaves her so finishes it, and she steps off as its last letter ends.
- **Searching.** A search finds exactly the words that it should, in the right rows and order. Too many letters are never cut down to something that passes for a word.
- **Forecasts.** A listed word's outcome, and the beats that are forecast for it, are just what happens if it's queued next.
- **Signs.** Whenever there are signs, following them gets her to the branch and low enough to step off within 80 beats, and never past 90°. Following some doesn't change the rest, and a word that spells them is never refused as too high. There are none after what's too high. The chart tells a screen reader that she could step off exactly when what's typed isn't too high, and leaves her low enough after the branch. Her signs gives exactly the signs after the queued words.
- **Hints.** A hint is the start of the playground's stored solution, and only its last word can be new.
- **Scores.** Saved words count as a score exactly when they finish that playground, and earn the right stars. Recording a win, or combining two windows' scores, keeps the better one in each playground.
- **Saved rides.** An unfinished ride comes back with the same words, marks and heights, and skips no letter. Any saved words come back as far as the first that she'd refuse, and never with her already off the swing.

The proofs stop short of the page, and they take the swing's arithmetic as given. Overflow and indexes are checked at run time, and no playground comes near an overflow. "Too high" goes by where each beat ends, so a word that she accepts can take her a little past 90° in between. It isn't proved that there are signs, or that any listed words spell them.

### Only tested

- **The swing's arithmetic** is compared with a step-by-step simulation of Newton's law.
- **The playgrounds and the word list.** Tests play each stored solution, beat par where the rules say that you can, and check that the list is in alphabetical order, on which the order within a row rests. They also hold a record of the swings, goals, pars, words, rounding and saved names, since changing any of those can void a saved ride or change its stars.
- **That there are signs** is tried from rest, after every first word, and along random rides. So is that they stop as soon as she could step off.
- **All that the page does and shows,** including the real clock, the controls, the focus, the wording and her height. Random players are compared with plain models of two playgrounds' rides and scores, of Undo, and of the word that's tried out.
- **That the browser keeps what's saved,** or that the page warns, is tried with two windows, damaged data and full storage.
- **The canvases** are read at sample pixels. The swing, prize, wave and goals are read in every playground, the signs in two, and the marks, letters and speech balloon in the Back Garden. The wording of the chart's goal labels is tested, but not read from its pixels.
- **The layout** is tried in windows from 320 pixels wide, and the first screen with text of 16 to 40 pixels. High contrast is measured on five screens, leaving out what's disabled.
- **Speed and sound.** Scripts reopen a ride of over 2,000 words, and time typing and removing a word in it. They count the tune's notes, and its pitches are tested too.

All of this is in Chromium alone, and its high contrast is an emulation. Nobody has tried a real phone, trackpad or screen reader, or listened to the tune.

## The rules

SPEC.md is the owner's brief, and these rules fill it out.

### The swing

- She leans back on A, E, I, O and U, and forward on any other letter, including Y. A beat lasts 600 ms.
- When she runs out of letters, time stands still, even in mid-air. Queueing a word doesn't move the clock, so typing speed never matters.
- The swing has no friction, and its period doesn't depend on how high it goes. Her *height* is the angle that she'd keep swinging to if she sat still, to a tenth of a degree.
- The branch is in front of her, and she has to swing out to it. Being high enough on the backswing doesn't count. The prize comes away within a degree of it.
- Once she has reached it, she steps off at the end of the first word that leaves her low enough, and never in the middle of a word.
- The letter during which she first reaches the branch always helps, whatever it does to her height. Any other helps if it raises her height before the branch, or lowers it afterward. The rest hinder, including one that changes nothing.
- Marks go by her height as it's shown, so a gain too small to show hinders. The last E of EVERYWHERE in the Autumn Orchard lifts her from 15.28° to 15.34°, and gets a cross.

### Queueing a word

- She accepts a word if it's one of the 3,214 in her list, is unused and isn't too high, unless she already has all the words that she needs.
- A word is *too high* if any of its letters would end with her height past 90°. Only the ends of beats count, so she can turn round at up to 92° in the middle of one, as in IDEOLOGUE, KALEIDOSCOPE, ABILITY at the Seaside.
- A refused word stays in the field to be mended. The reason shows until the player next edits the field, queues or tries out a word, takes back, removes, starts over or changes playground.
- A word that's taken back or removed can be used again, and each playground starts with every word unused.

### Taking back and removing

- **Take back,** or Backspace in the empty field, removes the last word, and is never refused. The bin beside a queued word, named **Remove MOON** and so on, takes out just that word, and for the last word is the same as Take back.
- The later words stay in their order and close the gap. What's typed in the field stays, and so does every score.
- If the later words would then take her past 90°, or let her step off with words still to come, the removal is refused. Nothing changes, and the page names the word that's in the way. In the Back Garden, CAT can't be removed from BANANA, CAT, TOMATO, LEMON, which would go too high, or from BANANA, CAT, ANIMAL, MOON, which would end at ANIMAL.
- If she hasn't started on the word, she carries on. Otherwise she goes back to the end of the word before it, or to rest, and performs the later words afresh, with the prize and the tune to match. If they now finish the ride, it scores when she steps off, and a removal never skips straight to that.
- From the keyboard, the focus goes to the next word's button, or else the previous word's, or else the field. If the removal is refused, it stays where it is. A click or a tap gives it to none of those.
- A double click, or Enter held down, removes only one word.

### The field

- Space queues what's typed, wherever the caret is. So does Enter, unless the arrows are on a word in the list, and then it queues that one.
- The field keeps only letters and signs, and a comma and a full stop type `<` and `>`. Such a key goes to the field even if a button has the focus.
- It holds up to 24 of them. Her longest words have twelve, so anything longer matches nothing, gets no forecast and no signs, and is refused.
- Undo and Redo go through what the field has held, one edit at a time and in either case, and never change her words. A comma, Her signs and Clear are edits like any other. The caret goes to the end of what changed.
- They stop where the page emptied the field, for a queued word, Start over, Try again or a change of playground, and go back 1,000 edits at most.
- Their keys are Ctrl+Z, and Ctrl+Shift+Z or Ctrl+Y, or Command with the first two. The browser's menu works too, but may run out sooner.

### The list

- While the field is empty, the list has the playground's twelve ideas. A search with a letter in it finds the words that start like that, shortest first, where `<` stands for any vowel and `>` for any consonant.
- Each word shows its **outcome,** which goes by all the queued words, however far she has got with them. A word that she'd refuse shows "used", or else "too high". Any other shows the height that it would leave her at, and "steps off" if she would, or else that it wins the prize if it would. Once she has all her words, there are no outcomes.
- A search of one to twelve signs, with no letter, has a **row** for each vowel pattern. A row shows its first unused word by the alphabet, or its first if all are used, and opens to show all the others in alphabetical order.
- Rows that start with the signs come first. The one that's exactly as long leads, and the rest go longest first.
- **Near fits** follow. Any other row is one if, compared with the signs as far as the shorter goes, at least four letters agree and at most two disagree. They go by agreeing less disagreeing, highest first, and then longest first.
- Remaining ties go alphabetically by the word on show. Nothing is ordered by outcome.
- Each part says how many rows it has. Sixty are shown at a time, in all, and an open row counts as one.
- A row's button, such as **5 more,** opens it. From the keyboard, Right opens the row that the arrows are on and Left closes it, or Tab reaches the button and then the words.
- Any number of rows can be open. When the search or her words change, they close, and the list goes back to its top. It holds still while she performs, and searching never changes her ride.

### Which word the forecast is for

- The sentence and the chart are for the word that's being *tried out,* which is the one that the arrows, the pointer or Tab are on. If there's none, or it's used, they're for what's typed.
- The arrows let go on Escape, or when the pointer moves onto any word. The outline goes, the field keeps its text, and Down starts again from the top.
- Scrolling the list by wheel or trackpad counts as moving the pointer, onto a word or onto none, and the arrows let go. When typing or the arrows shift the list under a resting pointer, the forecast stays with what was typed or arrowed to.
- The forecast goes by rhythm alone, so it's given for anything up to twelve letters, even a word that's unlisted.
- If it's for a used word in the field, the sentence says that it's used. The chart still draws it, since it may be the start of a longer word. Once she has all her words, the sentence says that instead.

### The signs

- The signs are the first twelve beats, at most, of a way to reach the branch and get low enough to step off. The whole way takes no more than 80 beats, and never takes her past 90°, even in the middle of a beat. Following some of the signs doesn't change the rest.
- The way isn't always the shortest, a sign may be one that hinders, and there may be no listed word that fits it.
- If what's typed or tried out is too high for her at any point, there are no signs after it.
- Where the page finds no way, the chart says "no safe way from here". That happens when she's swinging more than 88°, at a moment when either lean would take her past 90°, as after AFTERNOON, AIRMAIL, CARROTS in the Autumn Orchard. The page looks only four beats ahead for each sign, so it isn't proved to find a way wherever there is one, but no position is known where it misses one.
- **Her signs** replaces what's in the field with the signs that come straight after the queued words, whatever is typed or tried out. It's disabled when there are none.

### Stars and hints

- A score is the number of words in a ride, and counts only once she has stepped off. Par or better earns three stars, up to two over earns two, and any more earns one.
- Every playground can be finished in par with its twelve ideas, and all but the first can be finished under par with other words.
- A hint gives the playground's solution as far as the player has followed it, and one word more. It goes when Hint is pressed again, or her words change.

### Saved rides

- Each playground's queued words are saved in the browser whenever they change. What's typed in the field isn't. If the browser won't save them, the game goes on, and the page says so once until a save has worked again.
- After a reload she takes up from the start of the word that she was on, or waits if she had done them all. She performs only in the playground on show.
- Once she has stepped off, that ride doesn't come back, even if it was being watched again. Taking back or removing one of its words makes it an unfinished ride again.
- The page opens at the playground that was last on show, if that has words waiting. Otherwise it opens at the first that has no score, or the Back Garden if they all have one. A window that's reloaded goes by the playground that it last chose or played, and a new one by the last in any window.
- A saved ride comes back as far as the first word that she'd refuse. One that can't be read is dropped, and costs no score and no other ride.
- Windows that play different playgrounds keep each other's words. In the same playground, the later change of words wins, and performing or stepping off doesn't undo it. A window doesn't see another's changes to a playground that it has already shown until it's reloaded.

### Saved scores

- Whenever the browser has room, a win is saved as she steps off, along with any that this window couldn't save earlier. Those are also saved when another window saves a score. A win that's no better than the saved score needs no saving.
- Each playground keeps the best score from any window, and every window shows those stars. If two windows save at the same instant and one's win is overwritten, that window saves it again, so long as it's still open.
- Every win that can't be saved gets a warning, which stays until it's dismissed or the score is saved. The window still shows the stars. If the ride's words were saved, it comes back after a reload, so that it can score then.

### Sound, phones and high contrast

- The Sound button silences her tune, and its setting is saved. After a reload the tune is silent until the first click or key press.
- A tap on Her signs or on Remove doesn't bring up a phone's keyboard.
- The four search buttons are on one line where they fit, and otherwise two and two. The list's rows, and a twelve-letter word with its bin, fit a window 320 pixels wide.
- In high contrast, dark or light, the words, icons and marks have a contrast of at least 3 to 1. That includes the Sound button's icon, on or off, and the chart's signs, letters, marks and labels. The chart keeps its own pale paper there, as the picture keeps its sky.

## The code

The program is in site/src, and `stet release` writes the site to site/dist.

| Part | Files |
|-|-|
| The rules of a ride, which have no vars or views | rhythm, swing, course, ride, performance, playgrounds, refusals, tune |
| The rules of finding a word | words, rows, outcome, forecast, signs |
| What's saved, and the state that saves it | bookmark and saved_rides for unfinished rides, best_rides and scorebook for scores |
| The rest of the state | game, field, listing, tryout, and moves, through which the views change her words and the field |
| The views | app, playground_tabs, goals, finder, word_list, wheel, queue, result, help, sound, which also saves its setting |
| The canvases | scene and chart, drawn with acting, rig, girl, backdrop, trees, prizes, themes, ink and geometry |

A file's tests are beside it, as field.tests is beside field.stet. They share helpers.tests for the page, pictures.tests for the canvases, and samples.tests for rides. The scripts in test/ check what only the built page shows, and share page.py, chromium.py and rides.py.

The page uses Stet's look, icons, tabs, dialog and toasts, and extra/undo for the field. It leaves these parts:

- **The combobox's ready-made view.** Its list either floats over the page, or stays open with an option already chosen, so that Enter could queue a word that wasn't typed. The finder uses the combobox's `choices` for its keys, under a list of its own.
- **extra/tree_view and extra/data_table, for the rows.** Each has its own focus and keys, and the tree takes typed letters. Here the focus stays in the field, whose arrow keys go through the words.
- **storage's slots and records, for unfinished rides.** One slot would let damage to a ride cost the others, and records aren't there until a moment after the page opens. So each ride has its own key in `Storage`.
- **A slot's own saving, for scores.** After one failure it warns no more, and it stops saving if another window then saves. So scores are read through a slot, and written to `Storage`.
- **extra/undo, for her words.** A ride is a list of words, so taking one back or removing one only shortens it.
- **extra/sortable.** She starts on a word as soon as it's queued, so the queue can't be reordered.
- **Tooltips, for the bins.** Each is right beside the word that it removes, and Help explains them.
- **Shortcuts.** Every letter key belongs to the word field.
