# Who Left the Queue

A detective puzzle, in one page of HTML and SVG. People drifted in and out of a queue all day, and each swears to having waited just once. One slipped away and came back with the prize.

1. **Ask.** Choose two people to learn whether they were ever there together.
2. **Sketch.** Drag the time bars to fit the answers, or use the arrow keys, with Shift to stretch. The scissors cut one person's bar in two.
3. **Trace rings.** A ring is a loop of four or more people who each met their two neighbors and nobody across it. They can't all have waited just once, so a ring clears everyone outside it.
4. **Accuse** the one person whom your answers don't clear, and watch the day replay.

There are three queues, of 7, 8 and 10 people. Games are saved in the browser, and an address such as `?case=door-3` always deals the same case.

It's written in Stet, whose pages are experimental. It has only been tried in Chromium.

    stet run --watch                  # serves it at http://127.0.0.1:8080
    stet prove --thorough
    stet test --thorough --scripts    # needs Chromium, and Python 3.10 or later
    stet release                      # writes the site to site/dist

## Cold cases

Each queue also has 40 *cold cases*, with days of their own, at addresses such as `?case=cold-door-1`. One opens with true answers on file for all but 6, 7 or 8 pairs, and you get three questions. Choosing two people only offers a missing question, and another press spends it. Hearing a known answer is free. The second star is for a proof without hints, in place of par.

Reasoning is always enough. A *filling* supplies every missing answer so that rings clear all but one person, without whom the meetings fit unbroken waits. A *sure way* chooses each question from the answers so far, and ends with rings clearing all but one person, in every filling that agrees with those answers. A *sure question* begins a sure way within the questions left. In every cold case:

- There's a sure way in three questions, and none in two.
- The fillings have at least two different culprits.
- At most a fifth of the sets of three missing questions would prove the real case, by rings or tangles.

A hint spends no question. It gives the first of these that applies: "You have your proof", a ring to pin, "No questions left", a sure question, or a missing question with the warning that none is sure. All but the first and third forfeit the second star. The verdict of a lucky or wrong accusation shows a sure way from the file, as it really would have gone. Starting over restores the file and the three questions, and keeps the best stars.

### Pencil marks

When a missing question is offered, you can also *pencil it in* as met or never met, change that, or rub it out, and one press rubs them all out. Penciling spends no question and isn't a hint, so it works for any number of pairs, and with no questions left. A penciled pair stays in the missing list, with its guess, and can still be asked. The real answer then replaces the guess, and a pair that has one can't be penciled.

The web, the sketch and a trail go by pencil marks along with the real answers, and always show which is which. On the web, gray waves mean met and gray crosses never met. A penciled tick or cross is in a dashed gray square, a penciled red line has a pencil on it, and words say "in pencil". A trail doesn't ask for a penciled pair, and says whom a ring in pencil would clear. The marks are saved with the case and shared by its tabs, and starting over rubs them out. Ordinary cases have no pencil.

## Choices where the brief is silent

- **Any airtight answers are a proof.** The collected answers *clear* a person when, with that person left out, no unbroken waits fit the rest. An accusation is proved exactly when they clear everyone else, and a lucky guess names the others whom they don't. Every case can be proved by rings alone, and the player needn't have traced them.
- **A proved verdict shows rings, and tangles for those whom no whole ring clears.** A *tangle* is some collected answers that no unbroken waits fit, with none to spare. Each names all whom it clears beyond the rings, so two may name the same person, but each clears someone whom no other does. They aren't always the smallest or the fewest that would do.
- **An open case goes by pinned rings alone,** in its stamps, suspects, hints and lineup. Nothing says that a tangle has cleared someone.
- **There's one accusation.** The right name without a proof is a lucky guess, and earns nothing. A proof earns a star, keeping to par (or in a cold case, taking no hint) a second, and a sketch that fits every answer a third. A closed case can be started over, and keeps its best stars.
- **A case that's started over can still earn stars,** though its solution has been shown, since that's how a newcomer learns. A player who edits their save cheats only themselves.
- **In an ordinary case, a hint counts as a question.** Asking a question again is free, and so is seeing the hint again before the next question or ring. So is "You have your proof", once the pinned rings leave one suspect.
- **A hint never costs more than the page said.** If a save that the tab had missed makes it dearer, that press takes none. The page says so, and shows the case as it now stands, with the true price under the buttons. The tooltip says "This hint is free" whenever it is, or in a cold case that has had a hint, that more cost nothing. It closes if the price changes while it's open.
- **In a cold case, the hint's sure question begins the shortest sure way,** and is the first such by name. It's withdrawn if another tab spends a question. The verdict's way is chosen alike, so with kind answers it may take only two questions, and the rings beside it are those that it would have made. Pressing a pair in the missing list offers it, and the Ask button of a hint or a trail is the press that spends it.
- **A second press in the same place within three quarters of a second asks, pencils and rubs out nothing, and takes no hint.** The same place is the same button, or within 40 px of the same spot, whatever was there. That goes for mouse, finger and keyboard, in both kinds of case, and an Enter that's held down is one press. The time runs from the last press that counted, so one that comes a second later always works. Quick presses on a person or the scissors all count.
- **Hint never slides to where an Ask button was.** In a window narrow enough for that, the words below the web keep the room that they had at the last press, until the window's width changes.
- **A guess is never evidence.** A ring in pencil can't be pinned, and the stamps, suspects, hints, lineup, verdict and stars go by real answers alone. So a hint may name a penciled pair, and a sketch that fits every real answer earns the third star whatever is penciled.
- **The question of a hint or a trail can be penciled too,** like one that's chosen, and a guess that spoils a trail can be changed there. A trail names a real break or cut before a penciled one, and leaves those who are already cleared out of whom it would clear. The sketch takes pencil marks for its newest answers, so its advice explains their red lines first. A case that has only pencil marks is listed as begun.
- **Tabs share each case.** A step in a tab that has missed another's saves is applied to the newest save. Such a tab can't start over a case that's open again or take a hint whose price has risen, and its accusation isn't made if answers that it showed are gone.
- **The street is scrolled into view whenever the day begins,** whether by an accusation, by opening a closed case or by Play. After an accusation, the verdict's headline is in view too if the window can hold both.
- **The list of cases** has eight for each queue, eight more whenever the last is closed, and any other case that has been worked on. Cold cases are listed apart in the same way, up to 40. Its stars are those recorded at the accusation, while a saved case that's opened is judged by today's rules.
- **Only a case that can't be read starts afresh,** without its moves, sketch, pencil marks or stars. If the save can't be split into cases at all, they all do. A notice says what was lost as soon as the page finds out, and stays until it's dismissed. It comes again at each visit until the player's next move, pencil mark or change to a sketch, which saves what's left, and keeps the old text under the key `who-left-the-queue.unread`.
- **An address that names no case** opens the case that was last worked on, or else the first, and says that there's no such case. An empty `?case=` counts as having no case in it, and says nothing.
- **In high contrast (forced colors), the diagrams take the player's colors.** Bars are solid, in the color of text, and the web's lines differ by shape. The sketch's red lines stay red, and are thinner where they'd be paler. Faces and the street keep their own colors.
- **A stay doesn't include the minute at which it ends,** so bars that only touch didn't meet.

## What's proved

The proofs are about the rules, for calls that return. Of the page, it's proved only that the Ask, pencil and Hint buttons check for a double press before they act. The check itself is only tested, like the rest of the page: that a press makes the right move, that each rule is given the right answers, sketch and par, that its result is drawn correctly, and that games are saved and read back.

**Fair cases** (timeline, rings, mystery, dealer, fitting)

- Two people met exactly when their stays share a minute.
- In every case dealt, removing the culprit makes the meetings fit unbroken waits, and removing anyone else doesn't. Asking everything gives a proof. That the dealer always finds a case is only tested.
- Rings of four can prove every case of the first two queues, and none at The Green Door.
- No unbroken waits fit a ring, and the search finds every ring in the answers. That it lists each once, shortest first, is only tested.
- The solver says that no unbroken waits fit some answers exactly when none do.

**Playing** (inquiry)

- Every answer is true, and was on file or asked for. No later move takes it away.
- An open case takes any valid ring, accusation or question, though a cold case gives at most three answers beyond its file. A closed case takes no more moves.
- Only real rings are pinned, and they never clear the culprit. The suspects are just those in every pinned ring.
- A new question or hint is counted once. A hint that isn't refused for its price is free in just three situations: the pinned rings leave one suspect, no question or ring has come since the last hint, or a cold case has no questions left and no ring that would clear a suspect.
- A hint costs a question or the second star only if that's the price that was quoted for it, whatever has been saved since. A quote that's up to date is just what the hint then costs. That the page shows the quote that it passes on, in the right words, and gives no advice for a refused hint, is only tested.
- Editing the saved moves can't forge an answer. A resumed game has just the answers on file and those asked for before its first accusation, which stands. A cold case's limit still holds. That it keeps the first three questions, and that a resumed game keeps its hints and pinned rings, are only tested.
- The rules give out the hidden day only once the case is closed. Until then, two cases that got the same moves and gave the same answers allow the same next moves, and have the same rings, suspects, hint count and questions left. The compiler lets only game.stet deal a case or try a move. That game.stet doesn't pass the day on to the page is only tested.

**The verdict** (inquiry, rings, tangles, score)

- An accusation is called proved exactly when the collected answers clear everyone else, and so whenever their rings do. It's then right in every case that could have given those answers.
- It's called wrong just when it names an innocent, and its list of others who aren't cleared is exact.
- The verdict's shorter list of rings clears the same people as the full list.
- Each tangle is made of the answers that were searched, fits no unbroken waits, has no answer to spare, and clears those whom it names. Together the tangles clear everyone they were sought for who can be cleared, and none could be dropped.
- There are no stars without a proof. With one, the second is earned just for keeping to par, or in a cold case for having no hint counted. The third is earned just when the sketch fits every real answer. Keeping a case's best stars is only tested.

**Cold cases** (inquiry, sure_ways, inspector, proofs/sure)

- A cold case opens with an answer for every pair but those that it's meant to lack.
- The search finds all the fillings, and what really happened is one of them.
- A hint calls a question sure only if it is, and says that none is sure only if none is.
- If a file has a sure way in three, the verdict's way takes at most three true answers, whose rings prove the real culprit. That all 120 files have one, and so need no luck, is only tested.

**Pencil marks** (pencil, trail)

- Penciling changes nothing saved but the guesses, so it spends no question, isn't a hint and adds no evidence.
- In an open cold case, any pair without a real answer can be penciled or rubbed out, and doing so once leaves the other pairs alone. A closed case takes no pencil.
- A saved guess stands just when its pair is missing in a cold case, so it never hides or changes a real answer.
- A trail is called a ring just when the answers and guesses make it one, and never asks for a pair that has either. What else it says is only tested: where it's broken or cut across, how many answers it needs, and whom it would clear.

**The sketch** (sketch, proofs/third_star)

- The sketch's list of clashes, which it draws as red lines, has every answer that it gets wrong, and no others. The count in "Fits 7 of 17" is only tested.
- A drag, a cut or a mend leaves everyone else's bars alone, except that a new cut mends the one before.
- In every case, whatever was asked, one cut and some drags in steps of 15 minutes make the opening sketch fit every real answer. It may not be able to fit wrong pencil marks too.

## What's only tested

- All 29,997 links deal a case, and their people and days match recorded fingerprints. That runs as native code, and six of them are compared with what the page deals.
- All 120 cold cases meet the three conditions above, by a slow model of the definitions (cold_model.tests), and match a recorded fingerprint. In each, following the hints gives a proof without the second star, and the same questions without hints earn it. The order of the hints is checked at random points of play.
- Every cold case opens within a second on the built site, and at The Green Door so do a guess, the first sure question and the verdict, with all eight pairs penciled (test/cold_speed.py). The slowest took about 0.4 s of processor time.
- The ring search is compared with trying every order of six people, and every group out of ten, with rings of each size from four to ten. Dealt cases are checked again by the solver, which knows nothing of rings.
- The solver is compared with trying every wait, for all ways to answer or leave out five people's pairs, and for a thousand among six. On partly asked cases of full size, it, the verdict, the tangles and the page's advice are compared with a second model.
- Two cases with the same people and different culprits are played side by side, at the smallest queue and the largest. While they give the same answers, their words match after every step, and their elements' classes, styles, labels and positions at four points (secrecy.tests). A script plays them on the built site too, and compares the whole document, with every attribute, after each step (test/twins.py). It does the same for two cold cases, each dealt from two days that give the same file, through pencil marks, hints, offers and all three questions. A leak that shows only in other cases, or in a state that these steps don't reach, such as the middle of a drag, would pass.
- Following the hints proves each of the first twelve cases of each queue, and in most of them asks no more questions than par, not counting the hints themselves.
- In the replay, two people stand together just if they said that they met.
- A step in a tab that missed another's saves is compared with the same step in one that heard them (shelf.tests), and so are a hint and its price (hint_price.tests). The page's advice is compared with the state of the game (advice.tests).
- Two tabs pencil, rub out, ask, reload and start over at random, and are compared with a plain model. Right guesses prove nothing, wrong ones change no hint and cost no star, and at five widths, penciling in a chosen pair moves no button (penciling.tests).
- A damaged save loses just the cases that can't be read, and the notice names those (salvage.tests).
- The buttons below the web are double pressed at random, by mouse, finger and keyboard, at three widths, and the second half never asks, pencils, rubs out or takes a hint. At six widths, Hint stays clear of where each kind of Ask button was (presses.tests). A double click, a double tap, two Enters and a slow second tap are also made in real time on the built site (test/double_press.py).
- In forced colors, light and dark, one of each kind of word, line, bar, icon and chosen button on eleven screens stands out by 3 to 1 (test/high_contrast.py). That's Chromium's emulation, and Windows itself hasn't been tried.
- Everything on the page: asking, dragging, tracing, accusing, the tangles' pictures, the stars, saving, two tabs at once, a tampered save, a cold case's offers and pencil marks, an address that names no case, stamps that leave faces in view, where the replay is scrolled to, and a phone's width.

## Limits

- The case is dealt in the browser, so nothing stops a player who digs for the answer with developer tools, or who edits the stars in their save.
- A cold case's questions are counted in the save. So while nothing can be saved, each visit and each tab has three questions of its own.
- A tab whose save failed may not save again once another tab has, and it keeps saying so.
- With very large text, a phone's page may scroll sideways.

## The code

It's all in site/src. Saved games and links hold only a case's name and the moves, so changing how dealer.stet or cast.stet draws its numbers changes every case, and fails the fingerprints in dealer.tests. That test takes about a minute. A cold case's seed and missing pairs are a line of cold_files.txt, since few files are good ones, and searching as the page opens would be too slow. `find_cold_case` in dealer.tests made each line.

| Part | Files |
|-|-|
| Rules, with no vars or views | timeline, answers, rings, mystery, inquiry, accusation, hint_price, missed_saves, score, sketch, trail, pencil, fitting, tangles, sure_ways |
| Longer proofs | proofs/walks (part of rings), proofs/arrivals and proofs/departures (fitting), proofs/third_star (dealer), proofs/sure (sure_ways), proofs/secrecy (inquiry) |
| Cases, hints and the replay's story | cases, dealer, cold_files, cast, inspector, story |
| State | shelf and salvage (what's saved), game (the open case), desk, dragging and presses (what's half done) |
| An open case | board, web, missing_pairs, keep_room, interview, tracing, speech_buttons, penciling, sketchpad, evidence, lineup |
| A closed case | ending, verdict, grounds, replay, street |
| Shared views | app, masthead, casebook, help, threads, chart, portrait, scenery |

It uses Stet's look, icons, dialog, toasts and tooltips. These parts were left:

- widgets/range_slider has two thumbs, but a bar also has to slide as a whole and share its track with a second bar.
- extra/sortable and extra/data_table are for ordering and tabulating rows, and the lanes are a chart.
- widgets/tabs switches panels, while Ask and Trace are two tools for the same one.
- widgets/shortcuts is for page-wide commands, and the only keys here are Escape and the arrows on a focused bar.
- widgets/toasts isn't used for "There's no such case", since a toast would outlast the address that it's about.
- avatar draws initials, and these people have faces.
