# Reviews

## 2027-01-09, after pencil marks (9d59e34)

One small bug, and four things for the owner to decide. I found no wrong answer, trail, hint, verdict or star.

### What I tried

All of it was on the released site, in Chromium.

- All 120 cold cases, against a model written from the definitions: the real day is fair, the three conditions hold, and the verdict's way proves it.
- About 300 random games, cold and ordinary, with 9,000 steps: penciling, rubbing out, asking, tracing, hints, drags, cuts and reloads. The same model checked the sketch's count and red lines, the trail's words, sure questions, verdicts, tangles and stars.
- Double clicks on the buttons at eight window sizes and random scroll positions, double taps, a held Enter, and screenshots down to 320 px.
- Two tabs, Back to a page that had missed a save, full storage, ten damaged saves, and odd addresses.
- A tab still running the build from before pencil marks. It says that it can't save, and the marks are kept.

### Bug: a double click on a trail's "Rub out" erases two guesses

- **Input.** In cold-bakery-1, with nothing saved, pencil Cleo–Hana as met and Hana–Kofi as never met. Trace Cleo, Gus, Hana, Kofi. The trail says that Cleo and Hana cut across the loop, and offers that pair's pencil buttons. Double-click or double-tap "Rub out".
- **Right answer.** Cleo–Hana is rubbed out, and Hana–Kofi stays. The player never chose that pair, and README.md says that a pair is rubbed out without touching another. The same double click on "Met", "Never met" or the trail's Ask button acts on one pair.
- **What it did.** Both guesses were gone, also after a reload, with no word of the second and no undo. Seen at 390 and 1280 px with a mouse, and at 390 px by touch.

### For the owner to decide

1. **On a phone, a second tap where Ask was can forfeit the second star.** In cold-bakery-1 at 390x664, offer Cleo–Hana, tap the Ask button's middle, and tap there again 0.8 s later. Hint has slid under the finger, and is taken. Only a quick second tap is ignored.
2. **A trail's Ask button can still ask a question that the player hasn't read.** In bakery-1, trace Ivo, Lola, Edie, Cleo and double-click it: two questions count against par. In cold-bakery-1, trace Cleo, Gus, Hana, Kofi and press Enter on it twice, 0.1 s apart: two of the three questions are spent. README.md's promise covers only double clicks in cold cases.
3. **After one failed save, a tab may stop saving though there's room again.** Fill the browser's storage, and ask a question in cold-bakery-1. Free the space, and ask one in bakery-1 in another tab. The first tab's question and its later pencil marks aren't saved, and are lost when it closes. It does keep saying "Your changes couldn't be saved on this device". If no other tab saves in between, it recovers.
4. **While nothing can be saved, each tab has three questions of its own,** so two tabs gave six answers in cold-bakery-1. The owner has allowed three for each visit, which may cover this.

## 2027-01-09, a second look: the sketch, the replay and display settings (91144c0)

One bug, and three things for the owner to decide. I found no wrong answer or verdict. The code hasn't changed since the review above, so its bug is still open.

### What I tried

All of it was on the released site, in Chromium. Touch and display settings were emulated.

- The replays of 150 ordinary cases, up to number 9999. At each arrival and departure, the street and the caption agree with the real day's chart. The verdict's rings are rings of that day, and share only the culprit.
- Drags that end outside the window, or meet a scroll, a resize, a key, a right click, a cut or a mend. Two fingers, a long press, and a cut bar with its pieces swapped.
- Where the keyboard's focus goes after each kind of button, double clicks on the dialogs' closing buttons, and where the verdict opens at twelve window sizes.
- High contrast, dark mode, reduced motion and large text.
- The site in a subfolder, Copy link, Back with the lineup open, blocked storage, and a save of 1,000 cases (a step takes 0.04 s). Accusing in 60 partly asked cases at The Green Door took at most 0.04 s.

### Bug: in high contrast, the time bars are invisible

- **Input.** Turn on forced colors, as a Windows contrast theme does. I used Chromium's emulation of `forced-colors: active`, both light and dark. Open bakery-1 or cold-bakery-1, and look at the sketch. Then accuse anyone.
- **Right answer.** Each person has a bar that can be seen. SPEC.md has the player drag them, and the third star depends on it. The buttons, faces and lines all stay visible in this mode.
- **What it did.** Every lane is empty, above the words "Drag them, or their ends". Red lines join nothing, and only the one bar that has the keyboard's focus gets an outline. "What really happened" has no bars either. Two solid stripes also appear above and below the web, and the upper one hides the key's sample of "never met".

### For the owner to decide

1. **On a phone, the day can replay out of sight.** In bakery-1 at 390x664, scroll until Accuse is in the middle of the screen, and accuse Ivo. The verdict is in view, but the whole street is above the top edge, and plays through to 17:00 there. The player has to scroll up and press Play. It was the same in all three queues. With Accuse at the bottom edge, the street is in view.
2. **Pressing the scissors twice doesn't give the bar back, and there's no undo.** In bakery-1, cut Ivo's bar and slide its first piece to 10:00–10:45, leaving the second at 14:15–15:00. Double pressing the scissors leaves 10:00–12:15 and 12:45–15:00. Likewise, cutting and mending a bar of 11:00–11:30 leaves 11:00–12:30.
3. **Large text doesn't fit a phone.** With the browser's font size at 24 px, cold-door-1 at 390 px scrolls sideways, and the title and the story run off the edge. Neighbors' faces touch, and names cover part of the keys.
