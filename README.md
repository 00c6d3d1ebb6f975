# Pumping the Swing

A word game in a web page. A girl on a swing has nobody to push her, so she performs your words, one letter to a beat. She leans back on vowels and forward on consonants. In each of eight playgrounds, get her up to the branch, and then slow her down until she can step off, in as few words as you can. A short swing likes BANANA, a longer one likes MOONBEAM, and the longest needs QUEUEING.

    stet run --watch    # serves it at http://127.0.0.1:8080
    stet test           # runs the tests, which need Node 22.15 or later, and Chromium
    stet test --scripts # also checks large text, high contrast, speed, the tune, the Undo menu and a reopened ride, which needs Python 3.10 or later
    stet prove          # proves the claims
    stet release        # writes the site to site/dist

It's written in Stet, whose pages are experimental. It has only been tried in Chromium.

## How to play

- Type a word and press Enter or Space, or pick one from the list. She knows about 3,200.
- Each word in the list shows what would come of queueing it next. The chart shows how, beat by beat, and then a rhythm that would suit her next.
- To search by rhythm, type `<` for any vowel and `>` for any consonant. A comma and a full stop work too. **Her signs** copies them from the chart.
- A search of signs alone gives a row for each rhythm, and then the near fits. Press a row's **5 more** to see its other words. From the keyboard, Right opens the row that the arrows are on and Left closes it, or Tab reaches the button and then the words.
- **Take back**, or Backspace in the empty field, removes the last word. **Hint** gives away one word.
- The bin beside a queued word, named **Remove MOON** and so on, takes out just that word.
- Par or better earns three stars, and up to two over earns two. Your best rides and your unfinished ones are saved in the browser.

## Where the brief was silent

- Y is always a consonant.
- When she runs out of letters, time stands still, even in mid-air. That's why typing speed never matters.
- The swing has no friction, and its period doesn't depend on how high it goes. Her *height* is the angle that she'd keep swinging to if she sat still, to a tenth of a degree.
- The branch is in front of her, and she has to swing out to it. Being high enough on the backswing doesn't count.
- She steps off only at the end of a word.
- The letter during which she first reaches the branch always helps, whatever it does to her height. Any other helps if it raises her height before the branch, or lowers it afterward. The rest hinder, including one that changes nothing.
- Marks go by her height as it's shown, so a gain too small to show hinders. The last E of EVERYWHERE in the Autumn Orchard lifts her from 15.28° to 15.34°, and gets a cross.
- She refuses a word if any of its letters would end with her height past 90°. Only the ends of beats count, so she can turn round at up to 92° in the middle of one, as in IDEOLOGUE, KALEIDOSCOPE, ABILITY at the Seaside.
- The field holds up to 24 letters and signs. Her longest words have twelve, so anything longer matches nothing, gets no forecast and no signs, and is refused and left in the field to be mended.
- Undo and Redo go through what the field has held, one edit at a time and in either case, and never change her words. A comma, Her signs and Clear are edits like any other. **They stop** where the page emptied the field, for a queued word, Start over, Try again or a change of playground, and go back 1,000 edits at most. The keys are Ctrl+Z, and Ctrl+Shift+Z or Ctrl+Y, or Command with the first two. The browser's menu works too, but may run out sooner.
- The forecast goes by rhythm alone, so it's given for anything up to twelve letters, even a word that's unlisted. It's for the word under the pointer or the arrow keys if there is one, though Space always queues what's typed.
- While the field holds exactly a used word, and no other is being tried out, the sentence under it says that it's used. The chart still draws it, since it may be the start of a longer word. Once she has all her words, the sentence says that instead.
- A word that's taken back or removed can be used again, and each playground starts with every word unused.
- In high contrast, dark or light, the Sound button's icon has a contrast of at least 3 to 1, on or off, and so do the chart's signs, letters, marks and labels. The chart keeps its own pale paper there, as the picture keeps its sky.

## Removing a word

- The later words stay in their order and close the gap. The last word can always be removed, which is the same as Take back.
- If the later words would then take her past 90°, or let her step off with words still to come, the removal is refused. Nothing changes, and the page names the word that's in the way. In the Back Garden, CAT can't be removed from BANANA, CAT, TOMATO, LEMON, which would go too high, or from BANANA, CAT, ANIMAL, MOON, which would end at ANIMAL.
- If she hasn't started on the word, she carries on. Otherwise she goes back to the end of the word before it, or to rest, and performs the later words afresh. If they now finish the ride, it scores when she steps off.
- What's typed in the field stays, and so does every score.
- From the keyboard, the focus goes to the next word's button, or else the previous word's, or else the field. If the removal is refused, it stays where it is. A click or a tap gives it to none of those.
- A double click, or Enter held down, removes only one word.

## The list

- **Outcomes** go by all the queued words, however far she has got with them. A word that she'd refuse shows "used", or else "too high". Any other shows the height that it would leave her at, and "steps off" if she would, or else that it wins the prize if it would. Once she has all her words, there are no outcomes.
- **Rows.** A search of one to twelve signs, with no letter, has a row for each vowel pattern. A row shows its first unused word by the alphabet, or its first if all are used, and opens to show all the others in alphabetical order.
- Rows that start with the signs come first. The one that's exactly as long leads, and the rest go longest first.
- **Near fits** follow. Any other row is one if, compared with the signs as far as the shorter goes, at least four letters agree and at most two disagree. They go by agreeing less disagreeing, highest first, and then longest first.
- Remaining ties go alphabetically by the word on show. Nothing is ordered by outcome.
- Each part says how many rows it has. Sixty are shown at a time, in all, and an open row counts as one.
- Any number of rows can be open. When the search or her words change, they close, and the list goes back to its top.
- **Enter** in the field queues what's typed, unless the arrows are on a word, and then the forecast is that word's. Escape lets go of that word, and so does moving the pointer onto any word. The outline goes, the field keeps its text, and Down starts again from the top.
- **Scrolling** the list by wheel or trackpad counts as moving the pointer. The arrows let go, and the forecast is for the word that's now under the pointer, or for the field if there's none. When typing or the arrows shift the list under a resting pointer, the forecast stays with what was typed or arrowed to.
- **Her signs** replaces what's in the field with the signs that come straight after the queued words, whatever is typed or tried out. It's disabled when there are none. It doesn't bring up a phone's keyboard.
- The four search buttons are on one line where they fit, and otherwise two and two.

## What's saved

- Each playground's queued words are saved whenever they change. What's typed in the field isn't.
- After a reload she takes up from the start of the word that she was on, or waits if she had done them all. She performs only in the playground on show, and her tune is silent until the first click or key press.
- A score counts only once she has stepped off. That ride then doesn't come back, even if it was being watched again. Taking back or removing one of its words makes it an unfinished ride again.
- The page opens at the playground that was last on show, if that has words waiting. Otherwise it opens at the first that has no score, or the Back Garden if they all have one. A window that's reloaded goes by the playground that it last chose or played, and a new one by the last in any window.
- A saved ride comes back as far as the first word that she'd refuse. One that can't be read is dropped, and costs no score and no other ride.
- Windows that play different playgrounds keep each other's words. In the same playground, the later change of words wins, and performing or stepping off doesn't undo it. A window doesn't see another's changes to a playground that it has already shown until it's reloaded.
- If the browser won't save her words, the page says so once, and the game goes on.
- Whenever the browser has room, a win is saved as she steps off, along with any that this window couldn't save earlier. Those are also saved when another window saves a score.
- Each playground keeps the best score from any window, and every window shows those stars. If two windows save at the same instant and one's win is overwritten, that window saves it again, so long as it's still open.
- Every win that can't be saved gets a warning, which stays until it's dismissed or the score is saved. The window still shows the stars. If the ride's words were saved, it comes back after a reload, so that it can score then. A win that's no better than the saved score needs no saving.

## The signs under the chart

The signs are the first twelve beats, at most, of a way to reach the branch and get low enough to step off. The whole way takes no more than 80 beats, and never takes her past 90°. It isn't always the shortest, a sign may be one that hinders, and there may be no listed word that fits it. Following some of the signs doesn't change the rest. If what's typed or tried out is too high for her at any point, there are no signs after it.

**The limit.** Where the page finds no such way, the chart gives no signs and says "no safe way from here". That happens when she's swinging more than 88°, at a moment when either lean would take her past 90°, even if only in the middle of its beat, as after AFTERNOON, AIRMAIL, CARROTS in the Autumn Orchard. The page looks only four beats ahead for each sign, so it isn't proved to find a way wherever there is one, but no position is known where it misses one.

## The rules, and how they're checked

### Proved

The proofs are about the game's rules, and have three limits:

- **They stop short of the page.** That a control does the right thing, that the screen shows the right answer, including her height, and that the browser keeps what's saved, are only tested.
- **They take the swing's arithmetic as given:** its motion, its height, and how far it gets during a beat. That's only tested too. Overflow and indexes are checked at run time, and no playground comes near an overflow.
- **"Too high" means that a letter would end with her height past 90°.** A word that she accepts can still take her a little past that in the middle of a beat.

Letters and marks:

- She leans back on A, E, I, O and U, and forward on any other letter.
- Each letter is one beat, and each beat starts where the last one left her.
- Every 600 ms on the game's clock finishes exactly one letter. Queueing a word doesn't move that clock.
- Words with the same vowel pattern have the same effect and the same marks from the same position.
- The letter during which she first reaches the branch helps. Any other helps exactly when it raises her height before the branch, or lowers it afterward.
- The picture is given the letter that she's on, with its own lean and mark, or her last one while she waits.
- The picture is never told that she has the prize before the beat that reaches the branch, and always is after that beat.

Queueing, removing and finishing:

- A word is accepted exactly when it's listed, unused and not too high, and she doesn't yet have all her words. A refused word changes nothing, and the reason is true.
- Taking words back leaves the earlier ones just as they were. Watching a ride again changes none of its words.
- Removing a word takes out that word and no other, and it can be used again. The earlier words stay just as they were. The later ones keep their order, and get the marks and heights of the new queue.
- If she had started on the removed word, she goes back to the end of the one before it. Otherwise she carries on. A removal never skips straight to her stepping off.
- A removal is refused exactly when she couldn't perform all the other words. Then nothing changes, and the reason is true. Removing the last word is never refused, and is the same as taking it back.
- No ride finishes unless she has reached the branch and is low enough to step off. Once she has reached it, the first word that leaves her that low finishes the ride, and she steps off as its last letter ends.

Searching and the list:

- A search with a letter in it finds exactly the listed words that start like that, shortest first. `<` stands for any vowel, and `>` for any consonant.
- A search of signs alone loses no word. Each listed word that starts like that, or is a near fit, is in exactly one row, under the right heading. No other word is in any row.
- A row has all the words of one rhythm, and opening it offers them all. It shows the first that's unused, or else the first. The rows are in the order given under "The list".
- Each listed word has an outcome until she has all her words. It's "used" exactly when the word is in the queue, and otherwise "too high" exactly when she'd refuse it.
- Any other outcome is what happens if that word is queued next: her height, and whether she steps off or else wins the prize.
- The beats that are forecast for a listed word are the ones that she'd perform if she accepted it.
- Typing too many letters never leaves something short enough to pass for a word. No listed word has more than twelve.

Signs and hints:

- Whenever the chart gives signs, following them gets her to the branch and low enough to step off within 80 beats. Following some of them doesn't change the rest. It isn't proved that there are signs, or that any listed words spell them, and she only steps off at the end of a word.
- No sign takes her past 90°, even in the middle of its beat. A word whose rhythm is what's typed and then the signs is never refused as too high.
- There are no signs after a word or rhythm that's too high. The chart tells a screen reader that she could step off exactly when what's typed isn't too high, and leaves her low enough after the branch.
- The **Her signs** button gives exactly the chart's signs after the queued words.
- A hint is the start of the playground's stored solution, and only its last word can be new to the player. That the solution works is only tested.

Scores and saved rides:

- Saved words count as a score exactly when they finish that playground, and the score is how many there are.
- Recording a finished ride keeps the better of its score and the old one, and leaves the other playgrounds alone. A ride that doesn't finish isn't recorded.
- Combining this window's scores with the saved ones gives each playground the better of the two. Saving the result, and warning when that fails, are only tested.
- Par or better is three stars, up to two over is two, and any more is one.
- An unfinished ride comes back with the same words, marks and heights. She's at the start of the word that she was on, or at the end if she had done them all, so no letter is skipped.
- Any saved words come back exactly as far as the first that she'd refuse, and never with her already off the swing.

### Only tested

- The swing's arithmetic agrees with a separate, step-by-step simulation of Newton's law.
- Every playground can be finished in par with its twelve ideas, and all but the first can be finished under par with other words. Par isn't the least possible.
- Saved rides stay good. Tests hold a record of each playground's swing, goals and par, the word list, the arithmetic's rounding and the saved names, since changing any of those can void a saved ride or change its stars.
- Which letters and signs are kept of what's typed, that more than twelve get no forecast and no signs, and the sentence that describes a forecast.
- That the word list is in alphabetical order, on which the order within a row rests. The rows are also compared with a slow model.
- The list on the page: the wording of outcomes and what a screen reader is given, opening rows by pointer and keyboard, the counts, sixty rows at a time, and the sentence for a used word. Its outcomes are read back after Take back, a change of playground and a reload, and compared with what then happens.
- That the outline, the forecast and Enter agree, while a random player types, arrows, points, presses Escape and turns the wheel. It hasn't been tried on a real trackpad.
- That searching, opening a row and Her signs leave her ride as it was, and that the list holds still while she performs.
- The Remove buttons: that each removes its own word and saves that at once, keeps what's typed and every score, and moves the focus as described. So are the wording of a refusal, that the prize and the tune follow a removal, and removing a word from a ride of over 2,000.
- That a twelve-letter word and its button fit a window 320 wide, and that no search button is alone on its line, at seven widths.
- That a tap on Her signs or on Remove leaves the field without the focus. It hasn't been tried on a real phone, nor the list with a real screen reader.
- That the list keeps up with typing, even after 2,000 words, and that its rows fit a small phone and large text.
- That there are signs: in every playground, from rest and after every first word, and along random rides wherever either lean keeps her within 90°.
- That the signs stop as soon as she could step off.
- That the prize comes away within a degree of the branch, on each playground's solution.
- The page itself: that the game's clock keeps real time, its controls, every playground's goals, and that the ride on show belongs to the chosen playground. A random player's rides and scores in two playgrounds are compared with a plain model. That covers taking back, removing, changing playground, reloading partway through a word, which playground opens, and saving a score only once she has stepped off.
- Writing rides to the browser and reading them back, including with two windows, damaged rides and full storage.
- That stars are saved or warned of, and that no saved score gets worse, while two windows win, reload and run out of storage at random.
- That a ride of over 2,000 words comes back whole, and that no notes pile up before the first key press.
- That Undo and Redo give just what the field has held, and leave her words alone, whatever a random player has done to it. The caret and the browser's menu are tested by examples.
- That Space does what Enter does to a typed word, wherever the caret is.
- That the first screen has room for its parts, with the browser's text at 16 to 40 pixels, in six sizes of window.
- That the words, icons and marks on show have at least 3 to 1 in high contrast, dark and light, by pictures of five screens. That leaves out what's disabled, and is Chromium's emulation, not Windows itself.
- The canvases, by sample pixels. The swing, the prize, the wave and the chart's two goals are read back in every playground, and the signs at the Back Garden and the Midnight Oak. Marks, letters and the speech balloon are read back in the Back Garden. The wording of the chart's goal labels is tested, but not read from its pixels.

The notes of the tune are tested, but nobody has listened to them.

## The code

It's all in site/src.

| Part | Files |
|-|-|
| The rules, which have no vars or views | rhythm, swing, course, ride, performance, bookmark, words, rows, playgrounds, forecast, outcome, progress, tune |
| The state | game, saving, scorebook |
| The views | app, finder, queue, goals, scores, help, sound, wheel |
| The canvases | scene and chart, drawn with acting, rig, girl, backdrop, trees, prizes, themes, ink and geometry |

The page uses Stet's look, icons, tabs, dialog and toasts, and extra/undo for the field. It leaves these parts:

- **The combobox's ready-made view.** Its list either floats over the page, or stays open with an option already chosen, so that Enter could queue a word that wasn't typed. The finder uses the combobox's `choices` for its keys, under a list of its own.
- **extra/tree_view and extra/data_table, for the rows.** Each has its own focus and keys, and the tree takes typed letters. Here the focus stays in the field, whose arrow keys go through the words.
- **storage's slots and records, for unfinished rides.** One slot would let damage to a ride cost the others, and records aren't there until a moment after the page opens. So each ride has its own key in `Storage`.
- **A slot's own saving, for scores.** After one failure it warns no more, and it stops saving if another window then saves. So scores are read through a slot, and written to `Storage`.
- **extra/undo, for her words.** A ride is a list of words, so taking one back or removing one only shortens it.
- **extra/sortable.** She starts on a word as soon as it's queued, so the queue can't be reordered.
- **Tooltips, for the bins.** Each is right beside the word that it removes, and Help explains them.
- **Shortcuts.** Every letter key belongs to the word field.
