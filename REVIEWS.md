# Reviews

## 2027-01-09, after pencil marks (9d59e34)

One small bug, and four things for the owner to decide. I found no wrong answer, trail, hint, verdict or star.

### What I tried

All of it was on the released site, in Chromium.

- All 120 cold cases, against a model written from the definitions: the real day is fair, the three conditions hold, and the verdict's way proves it.
- About 300 random games, cold and ordinary, with 9,000 steps: penciling, rubbing out, asking, tracing, hints, drags, cuts and reloads. The same model checked the sketch's count and red lines, the trail's words, sure questions, verdicts, tangles and stars.
- Double clicks on the buttons at eight window sizes and random scroll positions, double taps, a held Enter, and screenshots down to 320 px.
- Two tabs, Back to a page that had missed a save, full storage, ten damaged saves, and odd addresses.
- A tab still running the build from before pencil marks. It says that it can't save, and the marks are kept.

### Bug: a double click on a trail's "Rub out" erases two guesses

- **Input.** In cold-bakery-1, with nothing saved, pencil Cleo–Hana as met and Hana–Kofi as never met. Trace Cleo, Gus, Hana, Kofi. The trail says that Cleo and Hana cut across the loop, and offers that pair's pencil buttons. Double-click or double-tap "Rub out".
- **Right answer.** Cleo–Hana is rubbed out, and Hana–Kofi stays. The player never chose that pair, and README.md says that a pair is rubbed out without touching another. The same double click on "Met", "Never met" or the trail's Ask button acts on one pair.
- **What it did.** Both guesses were gone, also after a reload, with no word of the second and no undo. Seen at 390 and 1280 px with a mouse, and at 390 px by touch.

### For the owner to decide

1. **On a phone, a second tap where Ask was can forfeit the second star.** In cold-bakery-1 at 390x664, offer Cleo–Hana, tap the Ask button's middle, and tap there again 0.8 s later. Hint has slid under the finger, and is taken. Only a quick second tap is ignored.
2. **A trail's Ask button can still ask a question that the player hasn't read.** In bakery-1, trace Ivo, Lola, Edie, Cleo and double-click it: two questions count against par. In cold-bakery-1, trace Cleo, Gus, Hana, Kofi and press Enter on it twice, 0.1 s apart: two of the three questions are spent. README.md's promise covers only double clicks in cold cases.
3. **After one failed save, a tab may stop saving though there's room again.** Fill the browser's storage, and ask a question in cold-bakery-1. Free the space, and ask one in bakery-1 in another tab. The first tab's question and its later pencil marks aren't saved, and are lost when it closes. It does keep saying "Your changes couldn't be saved on this device". If no other tab saves in between, it recovers.
4. **While nothing can be saved, each tab has three questions of its own,** so two tabs gave six answers in cold-bakery-1. The owner has allowed three for each visit, which may cover this.
