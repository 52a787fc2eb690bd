# Who Left the Queue

This is a detective puzzle that you play in a web browser. People drifted in and out of a queue all day, and each swears to having waited just once. One slipped away and came back with the prize. You ask who stood in line with whom, until the answers prove who it was.

It's one page of HTML and SVG, with no server behind it. It's written in Stet, whose compiler proves many of the game's rules.

## Solve your first case

With Stet installed, run this in the project's folder:

    stet run

Then open http://127.0.0.1:8080/?case=bakery-1. Seven people stand in a circle, which is called the *web*.

1. Press Ivo and then Lola, to ask whether they were ever there together. The page says "Ivo and Lola met." and draws a line between them.
2. Ask Lola–Edie, Edie–Cleo and Cleo–Ivo, who all met too. Then ask Ivo–Edie and Lola–Cleo, who never met.
3. Press **Trace a ring**, and then Ivo, Lola, Edie and Cleo. Each of these four met their two neighbors and nobody across the loop, which can't happen if they all waited just once. The page says "That's a ring! The culprit is in it, which clears Gus, Hana and Kofi."
4. Press **Ask**. Ask Ivo–Kofi, Kofi–Hana, Hana–Gus and Gus–Ivo, who met, and then Ivo–Hana and Kofi–Gus, who never met.
5. Press **Trace a ring**, and then Ivo, Kofi, Hana and Gus. The page says "Only Ivo is in every ring".
6. Press **Accuse**, choose Ivo, and press **Accuse Ivo**.

The verdict is "Proved. It was Ivo!", and the day replays. You earn one star for the proof, and another for needing only 12 questions where par is 19. The third is for a sketch that fits your answers, so press **Start over** to try for it.

## The rules

### Cases

- There are three queues, of 7, 8 and 10 people. An address such as `?case=door-3` always deals the same case.
- Two people met exactly when their stays share a minute. A stay doesn't include the minute at which it ends, so stays that only touch didn't meet.
- An address that names no case opens the case that was last worked on, or else the first, and says that there's no such case. An empty `?case=` counts as having no case in it, and says nothing.
- The list of cases has eight for each queue, eight more whenever the last is closed, and any other case that has been worked on, even if only in pencil. Cold cases are listed apart in the same way.

### Asking, sketching and tracing

- Choosing two people asks whether they met. Hearing a known answer again is free.
- The *sketch* has a time bar for each person. Drag the bars to fit the answers, or use the arrow keys, with Shift to stretch. The scissors cut one person's bar in two.
- A *ring* is a loop of four or more people who each met their two neighbors and nobody across it, and it clears everyone outside it. The people that you choose while tracing are a *trail*, which is *pinned* once it's a ring.
- While a case is open, its stamps, suspects, hints and lineup go by pinned rings alone, even if your answers clear others in another way.

### The verdict and the stars

- You get one accusation, and it closes the case.
- Your answers *clear* a person when, with that person left out, no unbroken waits fit the rest. An accusation is proved exactly when they clear everyone else. Every case can be proved by rings alone, and you needn't have traced them.
- The right name without a proof is a lucky guess. It earns nothing, and the verdict names the others who weren't cleared.
- A proved verdict shows rings, and tangles for those whom no whole ring clears. A *tangle* is some of your answers that no unbroken waits fit, with none to spare. Each names all whom it clears beyond the rings, so two may name the same person, but each clears someone whom no other does. They aren't always the smallest or the fewest that would do.
- A proof earns a star. Keeping to par earns a second, or in a cold case taking no hint does. A sketch that fits every real answer earns a third.
- A closed case can be started over, as if it were new, and keeps its best stars. It can still earn more, though its solution has been shown, since that's how a newcomer learns.
- The list of cases shows the stars that were recorded at the accusation, while a saved case that's opened is judged by today's rules.

### Cold cases

Each queue also has 40 *cold cases*, with days of their own, at addresses such as `?case=cold-door-1`. One opens with true answers on file for all but 6, 7 or 8 pairs, and you get three questions. Choosing a missing pair, in the web or in the missing list, only offers the question. Its Ask button spends it, as does the Ask button of a hint or a trail.

You never need luck, and three terms say why:

- A *filling* supplies every missing answer so that rings clear all but one person, without whom the meetings fit unbroken waits.
- A *sure way* chooses each question from the answers so far. It ends with rings clearing all but one person, in every filling that agrees with those answers.
- A *sure question* begins a sure way within the questions that are left.

Every cold case meets three conditions. It has a sure way in three questions, and none in two. Its fillings have at least two different culprits. At most a fifth of the sets of three missing questions would prove the real case, by rings or tangles.

After a lucky or wrong accusation, the verdict shows a sure way from the file as it really would have gone, with the rings that it would have made. Its questions are chosen as a hint's are, so with kind answers it may take only two.

### Pencil marks

- In a cold case only, a missing question can be *penciled in* as met or never met, whether you chose it or a hint or a trail did. You can change a guess or rub it out, even from a trail that it spoils, and one press rubs them all out.
- Penciling spends no question and isn't a hint, so it works for any number of pairs, and with no questions left.
- A penciled pair stays in the missing list with its guess, and can still be asked. The real answer then replaces the guess, and a pair that has one can't be penciled.
- The web, the sketch and a trail go by guesses along with real answers, and always show which is which. On the web, gray waves mean met and gray crosses mean never met. A penciled tick or cross is in a dashed gray square, a penciled red line has a pencil on it, and words say "in pencil".
- A trail doesn't ask for a penciled pair, and names a real break or cut before a penciled one. It says whom a ring in pencil would clear, leaving out those who are cleared already.
- The sketch takes guesses for its newest answers, so its advice explains their red lines first.
- A guess is never evidence. A ring in pencil can't be pinned, and the stamps, suspects, hints, lineup, verdict and stars go by real answers alone. So a hint may name a penciled pair.

### Hints

- In an ordinary case, a hint counts as a question. In a cold case it spends no question, but forfeits the second star.
- Seeing a hint again before the next question or ring is free. So are "You have your proof", which comes once the pinned rings leave one suspect, and "No questions left".
- A cold case's hint is the first of these that applies: "You have your proof", a ring to pin, "No questions left", a sure question, or a missing question with the warning that none is sure. The sure question begins the shortest sure way, and is the first such by name. It's withdrawn if another tab spends a question.
- Hint's tooltip says "This hint is free" whenever it is, or in a cold case that has had a hint, that more cost nothing. It closes if the price changes while it's open.
- A hint never costs more than the page said. If a save that the tab had missed makes it dearer, that press takes none. The page says so, and shows the case as it now stands, with the true price under the buttons.

### Double presses

- A second press in the same place within three quarters of a second asks, pencils and rubs out nothing, and takes no hint. The same place is the same button, or within 40 px of the same spot, whatever was there. That goes for mouse, finger and keyboard in both kinds of case, and an Enter that's held down is one press.
- The time runs from the last press that counted, so one that comes a second later always works. Quick presses on a person or the scissors all count.
- Hint never slides to where an Ask button was. In a window that's narrow enough for that, the words below the web keep the room that they had at the last press, until the window's width changes.

### Saves and tabs

- Each case's moves, sketch, pencil marks and stars are saved in the browser, and its tabs share them.
- A step in a tab that has missed another's saves is applied to the newest save. Such a tab can't start over a case that's open again, and its accusation isn't made if answers that it showed are gone.
- Only a case that can't be read starts afresh, losing all that was saved of it. If the save can't be split into cases at all, they all do.
- A notice says what was lost as soon as the page finds out, and stays until it's dismissed. It comes again at each visit until your next move, pencil mark or change to a sketch. That saves what's left, and keeps the old text under the key `who-left-the-queue.unread`.

### The display

- The street is scrolled into view whenever the day begins, whether by an accusation, by opening a closed case or by Play. After an accusation, the verdict's headline is in view too if the window can hold both.
- In high contrast (forced colors), the diagrams take your colors, though faces and the street don't. Bars are solid, in the color of text, and the web's lines differ by shape. The sketch's red lines stay red, and are thinner where they'd be paler.

## Limits

- Stet's pages are experimental, and this one has only been tried in Chromium.
- The case is dealt in the browser, so nothing stops a player who digs for the answer with developer tools, or who edits the stars in their save. They cheat only themselves.
- A cold case's questions are counted in the save. So while nothing can be saved, each visit and each tab has three questions of its own.
- A tab whose save failed may not save again once another tab has, and it keeps saying so.
- With very large text, a phone's page may scroll sideways.

## How it's checked

A rule that's *proved* holds for every input. One that's only *tested* has held for the inputs that were tried. These two commands run all the checks:

    stet prove --thorough
    stet test --thorough --scripts

The first takes about a minute. The second takes about a quarter of an hour, and needs Chromium and Python 3.10 or later. To run one file's tests, name it, as in `stet test site/src/verdict.tests`.

### What's proved

The proofs are about the rules, for calls that return. Of the page, it's proved only that the Ask, pencil and Hint buttons check for a double press before they act.

- **Cases are fair.** Meetings follow exactly from the stays. In every case dealt, removing the culprit makes them fit unbroken waits, and removing anyone else doesn't. Asking everything gives a proof. Rings of four are enough in the first two queues, and never at The Green Door.
- **The searches miss nothing.** They find every ring, and every filling, of which the real day is one. No unbroken waits fit a ring, and the solver says that none fit some answers exactly when none do.
- **Answers are true.** Each was on file or asked for before the first accusation, even if the saved moves were edited, and no later move takes it away. A cold case opens with just its file, and gives at most three more. Within that limit an open case takes any valid move, and a closed case takes none.
- **Pinned rings are real.** They never clear the culprit, and the suspects are just those in all of them.
- **Prices are kept.** A new question or hint is counted once, and a hint goes uncounted only if it's repeated, has nothing to tell or is refused. It costs a question or the star only if that was quoted, and an up-to-date quote is exact.
- **The day stays hidden until the case is closed.** Two cases with the same moves and answers allow the same next moves, and have the same rings, suspects, hint count and questions left. The compiler lets only game.stet deal a case or try a move.
- **The verdict is right.** It's proved, lucky or wrong just as the rules say, with an exact list of who isn't cleared, and a proof holds for every case that could have given those answers. Its short list of rings clears as many as the full one. Its tangles are as described above, and clear all whom they were sought for who can be cleared. Each star is earned just as the rules say.
- **Sure means sure.** A hint calls a question sure only if it is, and says that none is only if none is. If a file has a sure way in three, the verdict's way proves the real culprit in at most three true answers.
- **Penciling changes only the guesses.** Any missing pair of an open cold case can be penciled or rubbed out alone, and no guess hides a real answer. A trail is called a ring just when the answers and guesses make it one, and never asks for a pair that has either.
- **The sketch can be won.** Its list of clashes has just the answers that it gets wrong. A drag, cut or mend leaves other people's bars alone, except that a new cut mends the one before. One cut and some 15-minute drags can always fit every real answer, though perhaps not wrong guesses too.

### What's only tested

Everything else is only tested. On the page, that's the double-press check itself, that each press makes the right move, that each rule is given the right facts, that its result is shown correctly, that game.stet keeps the day to itself, and that games are saved. In the rules, it includes the order of rings, what else a trail says, keeping the best stars, and that a resumed game keeps its hints, rings and first three questions. The walk through the first case above is a test too.

- All 29,997 ordinary links deal a case that matches its recorded fingerprint. That runs as native code, and six are compared with what the page deals.
- All 120 cold cases match a fingerprint and meet the three conditions, by a slow model. Each opens within a second, and at The Green Door a guess, the first sure question and the verdict are as quick (test/cold_speed.py).
- The ring search, the solver, the verdict and the tangles are compared with slow models.
- Following the hints proves every cold case, and the first twelve ordinary cases of each queue.
- Cases with the same people and different culprits are played side by side, and their pages have to match while their answers do (secrecy.tests, test/twins.py). A leak that shows only in other cases or states, such as the middle of a drag, would pass.
- Missed saves, damaged saves, pencil marks in two tabs and double presses are tried at random.
- In high contrast, each kind of thing on eleven screens stands out by 3 to 1 (test/high_contrast.py). That's Chromium's emulation, and Windows itself hasn't been tried.

## The code

The program is in site/src. `stet run --watch` rebuilds the page as you edit, and `stet release` writes the site to site/dist.

| Part | Files |
|-|-|
| Rules, with no vars or views | timeline, answers, rings, mystery, inquiry, accusation, hint_price, missed_saves, score, sketch, trail, pencil, fitting, tangles, sure_ways |
| Longer proofs | proofs/walks (part of rings), proofs/arrivals and proofs/departures (fitting), proofs/third_star (dealer), proofs/sure (sure_ways), proofs/secrecy (inquiry) |
| Cases, hints and the replay's story | cases, dealer, cold_files, cast, inspector, story |
| State | shelf and salvage (what's saved), game (the open case), desk, dragging and presses (what's half done) |
| An open case | board, web, missing_pairs, keep_room, interview, tracing, speech_buttons, penciling, sketchpad, evidence, lineup |
| A closed case | ending, verdict, grounds, replay, street |
| Shared views | app, masthead, casebook, help, threads, chart, portrait, scenery |

Each .tests file is named for its subject. They share steps on the page (playing.tests), small builders (helpers.tests) and two slow models, which stay apart from each other and from the code that they check. The scripts in test/ drive the built site, and share chromium.py and playing.py.

A link holds only a case's name, and a save holds moves and not answers. So changing how dealer.stet or cast.stet draws its numbers changes every case, and fails the fingerprints in dealer.tests. A cold case's seed and missing pairs are a line of cold_files.txt, since few files are good ones, and searching as the page opens would be too slow. `find_cold_case` in dealer.tests made each line.

The page uses Stet's look, icons, dialog, toasts and tooltips. These parts were left:

- widgets/range_slider has two thumbs, but a bar also has to slide as a whole and share its track with a second bar.
- extra/sortable and extra/data_table are for ordering and tabulating rows, and the lanes are a chart.
- widgets/tabs switches panels, while Ask and Trace are two tools for the same one.
- widgets/shortcuts is for page-wide commands, and the only keys here are Escape and the arrows on a focused bar.
- widgets/toasts isn't used for "There's no such case", since a toast would outlast the address that it's about.
- avatar draws initials, and these people have faces.
