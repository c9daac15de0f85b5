# The Uncooking Fridge

A puzzle about a fridge that runs recipes backward. Turn the leftovers into tonight's dinner, in as few openings as you can.

Click a dish to take it apart. Its pieces shove their neighbors along, and tip the end ones onto the shelf below. The page rings whatever is about to cook. Shut the door, and watch through its window. There are 21 planned nights, of which the first seven teach the rules, and then random potlucks. Each has its own address to share. The keys S, Z, Y, R and H shut the door, undo, redo, restart and give a hint.

    stet run --watch    # serves the page, and prints its address
    stet test           # needs Node 22.15 or later, and Chromium; --scripts adds test/
    stet prove
    stet release        # writes the site to site/dist

It's HTML and SVG, written in Stet. Stet's pages are experimental, and this one has been tried only in Chromium.

## The rules

From [the brief](SPEC.md):

- The count of each basic ingredient, including those inside dishes, never changes.
- When the door shuts, neighbors that make up a recipe cook. The longest recipe wins, and then the leftmost.
- A dish that was just taken apart can't re-form from the same pieces on that move.

Where the brief is silent:

- One dish comes apart in each opening. Picking another puts the first back. The door can also shut on an untouched fridge, if something would cook.
- There are three shelves of five, which tip right, left and right. Items slide back toward the wall to close any gap. What falls from the bottom shelf stays in the drawer, where it's counted but can't cook, come apart or be served.
- Nothing that lies in the drawer can be picked, even if your pick has only just tipped it in. It has no tag, offer or Tab stop, and clicking it does nothing. Undo puts such a dish back, and then it can be picked.
- A recipe's parts cook in any order, and come apart in the cookbook's order. A new dish can cook again at once. A dish can form again on the same move if even one piece is different, as when it's swapped for its twin.
- Dinner is made when the cooking ends with all of its dishes on the shelves.
- Par is the fewest openings possible, and earns three stars. Up to two more earns two, and anything else one. A hint costs the third star. Undo, Redo, the log, the notice of a dead end and the ways back are free.
- In a short window, such as 375x553 or 844x390, the requested dinner, the fridge, the five buttons and any notice or hint are in view together, with no food covered. The fridge shrinks to fit, and in a wide window the rest scrolls beside it. The log may be below the edge.
- A notice or a hint is written on the dinner's note. In a small window it takes the place of the note's words while it lasts, so that the fridge needn't shrink or move. If the page is scrolled past it when it appears, it scrolls back.
- Where the cookbook isn't beside the fridge, "Recipes" opens it and "Close" returns, with any pick intact.
- Going to another evening, by any way, shows the top of the page.
- A screen reader gets each shelf from left to right, the top one first and the drawer last, also after a pick or a move. Tab visits the dishes in that order.
- With forced colors, in a light scheme or a dark one, Hint's arrow, the rings around what will cook and a dish's focus ring have a contrast of at least 3 to 1 against the fridge's wall.
- Picking a dish moves the focus to "Shut the door", but never scrolls the page. Nothing can be picked while the door is shut, and a dimmed button or its key does nothing.
- An evening's best result is its dinner with the most stars, and of those, the fewest openings. The meal plan shows its stars, and a potluck's note shows its stars and its openings. Results from when hints were free keep their stars.
- An address that names no evening opens the first night that you haven't served. Once all 21 are served, it opens a random potluck.
- Restart clears the whole log. Until the door next shuts or you leave the evening, Undo brings back that log and your place. A pick or a hint doesn't end that chance. Once the door has shut, Undo stops at Start and is dimmed there, and the new entries wait for Redo. While dinner is served, Restart and "Cook it again" start fresh, with nothing to undo.
- The browser keeps your best results, the sound switch, and for every half-played evening, planned or potluck, the whole log, your place and whether you've had a hint. However you return to one, it stands as you left it, with no animation, and Undo goes back through those openings one at a time. A dish that you'd only picked is whole again, and an evening that you left served opens fresh.
- An opening is kept from the moment that the door shuts, and Restart or a change of place changes what's kept at once. Tabs on different evenings don't disturb each other. On the same evening the last change wins, and picking a dish, putting it back or choosing the entry that you're at isn't a change.
- If what's kept for an evening can't be read or isn't legal play, even in a faded entry, it opens fresh. If the browser won't store the moves, the game plays on, and doesn't say so.
- Reloading, leaving, Restart and moving through the log never earn stars that the moves behind the dinner didn't, and never worsen a best result.

The log:

- It has "Start", and a numbered entry for each finished opening, picturing the dish that came apart, or a door if none did. Your place is marked, and a long log scrolls to keep it in view.
- Wherever you stand, the game is just what the log's moves up to there make from the start. The count of openings and the stars go by your place.
- Choosing an entry goes to just after that opening, with no animation, and puts back any picked dish. That works mid-animation and after dinner too. Tab stops at your place, and from there Left, Right, Home and End choose another.
- Later entries stay, faded. Undo puts back a pick, or else steps back. Redo steps forward, putting back any pick, and is dimmed at the last entry. Going forward to the entry that made dinner serves it again.
- Making the next faded entry's move (the same dish in the same spot, or none) keeps the entries after it, and any other move replaces them all. A pick or a hint drops nothing.

Dead ends and hints:

- A place is a dead end exactly when no series of moves makes dinner from it. The page says so unasked, to screen readers too, when the cooking ends and whenever you return there. The notice names no move, and its button goes back to the latest place from which dinner can be made.
- The log crosses every dead-end entry, faded or not, from the moment that its door shuts. A pick never gives one away before that. You may play on in a dead end, with the usual preview, and the notice stays while the door is open.
- Hint points at a best move, and says how many openings dinner then takes in all, and for how many stars. If that's over par, it offers to go back to the latest place from which par is possible. Nothing else makes that offer. At a dead end, Hint puts back any pick and just shows the notice.

The price of a hint:

- Once Hint has pointed at a move, even just shutting the door, that try at the dinner earns two stars at most, whether or not you follow it. One or two stars stay as they are, further hints cost nothing more, and other evenings pay nothing. At a dead end Hint is free.
- For exactly as long as the try has a hint, however you came to it, the top of the fridge says "Hint used" and shows that two stars are the most. Screen readers get that too. It covers no food, and moves neither the fridge nor the buttons.
- Hint's words give the stars that you'd now get, so they never say three. The dinner's dialog mentions the hint only if that's what cost the star. The number of openings is always the true one.
- Restart and "Cook it again" wipe the slate clean, so after a hint Restart isn't dimmed, even if the log has only Start. An evening that opens fresh is clean too. Undo, the log, reloading and leaving a half-played evening wipe nothing.
- There's one limit: if the browser can't keep a hint, as when its storage is full, nothing is kept for that evening, so it next opens fresh. The try on the screen plays on with its log and its hint, and is kept whole at its next change or hint if there's room by then. Best results and other evenings are untouched. A hint that's already kept stays so, even if later moves can't be.
- When Undo brings back a log that Restart cleared, that log's hint comes back with it, and a hint since the Restart still counts. If the log had only Start, there's nothing to bring back.
- Each tab has its own try. A hint is kept at once, and is added to whatever log is kept for that evening, so it never erases another tab's moves unless it can't be kept. A Restart that wipes a hint is a change, and the last change wins, with its hint or without.

## What's proved

These hold for any fridge, taking the cookbook's recipes as given. The proofs cover the code in rules/ and the choice of a best result. They leave three things to the tests:

- **The page:** what it shows, and that each button and key does the right thing.
- **What the browser keeps:** storing the log, its hint and the best results, and reading them back. [REVIEWS.md](REVIEWS.md) shows how full storage can lose moves, and a second tab moves or a hint.
- **The par of each planned night.** Whatever is said of par below relies on it, and so does Start's never being a dead end.

The fridge:

- **Counts.** No move changes the count of any basic ingredient, and the cookbook's counts are the true ones. No shelf ever holds more than five things.
- **Picking.** Until dinner is made, you can pick any dish that was on a shelf when the door opened, unless it now lies in the drawer. Nothing there can be picked. The dish that comes apart is the very one that you picked, and never its twin.
- **Uncooking.** A dish's parts take its place in the cookbook's order, and everything lands just where the zigzag of shelves sends it, down to the drawer.
- **Cooking.** When the door shuts, the longest and then leftmost recipe on each shelf turns into its dish, again and again, and nothing else changes. That always comes to an end, and only when nothing more can cook.
- **No snapping back.** Wherever a dish's pieces land, they don't remake it on that move. Nothing holds them back on the next.
- **The preview** lists exactly what will cook, in order from the top shelf down.
- **The cookbook** has just the dishes that the fridge has enough ingredients for, so it has every dish that can turn up that night.
- **Potlucks.** Every potluck's dinner can be made in its par, which is from 3 to 5, and in no fewer openings.

The log:

- **Your place.** The shelves, the drawer and the counts are always just what the log's moves up to your place make from the start, apart from a dish that you've picked. The whole log is legal play, and each entry has the dish that really came apart.
- **Moving through it.** Going to an entry puts back your pick, and changes nothing in the log but your place. Making the next faded entry's move keeps the entries after it, any other move drops them, and a pick drops nothing.
- **Undo and Restart.** Undo puts back your pick, or else steps back one entry, or else brings back the log and the place that Restart cleared, if the door hasn't shut since. It never takes a move out of the log: only Restart does, or another move in its place. After dinner, Restart leaves nothing to bring back.
- **Returning.** A kept log is taken up whole, at its place, if all of it is legal and dinner isn't made at that place. Otherwise the evening starts fresh.
- **Dinner** counts only if the log's own moves make it, and only at the last entry. Neither returning nor Undo makes one.

Dead ends, hints and stars:

- **Dead ends.** An entry counts as a dead end exactly when no series of moves, however long, makes dinner from it. The way back leads to the latest place that isn't one.
- **Hints.** There's always a hint, except at a dead end or after dinner. Its move begins one of the shortest ways to dinner, and its number of openings is right. Just when that's over par, it offers a way back, to the latest place from which par is possible.
- **Stars.** Par with no hint earns three, more than two over par earns one, and anything else two. That a finished dinner is scored by its own openings and its own try's hint is only tested.
- **The price of a hint.** A hint counts against your try as soon as it's given, and asking at a dead end is free. While you stay on the evening, only Restart wipes it. A try has a hint only if you got one, or if the log that you returned to or brought back with Undo had one. A hint never promises three stars. That following it earns what it promised is only tested.
- **Best results.** An evening keeps the better of its best result and a new one, so its best never loses a star or gains an opening. No other evening's changes. That it's noted under the right evening is only tested.

It isn't proved that the solver or the making of a potluck comes to an end, or how soon. A test checks that no planned night gives a hint more than 1,000 fridges to look through, and the generator passes over any potluck with more than 600. All 99,999 potlucks have been made once, outside the tests. Making one holds up the page, usually for about a tenth of a second, and for a second in the slowest that was timed. Finding the dead ends takes one search after each new move, or up to nine in a log of 200 that has one. With 200 entries on night 21, the longest pause that was timed was 0.4 s, on loading. With the processor slowed four times, loading took 1.8 s and the rest under a second.

## What's only tested

Several tests compare the game with a plain version of the rules, in rules/plain.tests, which has its own search and shares only the table of recipes. That version also checks the proved moves, hints, dead ends, ways back and potlucks on random games, in case a claim says the wrong thing.

- The par of each of the 21 planned nights, by both the solver and the plain search.
- That a potluck's address keeps its puzzle. 104 of the 99,999 are pinned, one of them on the page itself. A change to the recipes, the rules or the generator that alters those has broken people's links.
- The preview's rings and its "It beats…" lines, and each beat of the animation, on random games. A script in test/ checks on three nights that whatever changes its place glides there.
- The order in which the fridge is read, after random steps on every night and at each beat of random games. Tab's order is tried on one shelf.
- All that the page shows. One test takes up to ten random steps on each planned night and three potlucks, and compares the shelves, the preview, the ticks, the counts, the cookbook and the dishes on offer with the plain version. Another follows the hints through every planned night, for the two stars that they promise. Two more play at random, to check the dimmed buttons and the cookbook's marks. Fixed examples cover interrupted animations, dead ends, reaching each tooltip by Tab, addresses, stars, what a hint costs and saved results.
- The log, and what the browser keeps. Two tabs play, undo, redo, choose entries, ask for hints, restart, reload and change nights at random, and are compared with the plain version, stars and "Hint used" included. The crosses and the notice are compared with the solver. In another test storage fills and empties at random, and a try is never kept without its hint. Fixed examples cover a potluck, a closed tab, a log of 200, the keyboard, what the version before the log kept, nonsense, illegal moves and storage that's full.
- The layout. Every planned night and one potluck are measured in 14 windows, from 568x320 and 375x553 up, with one machine's fonts. So are the longest hint and "Hint used". Notices and "Recipes" are measured on three phones. Each way to another evening is tried on a scrolled page. A test checks that a returning evening's parts are marked as still, and another that nothing moves once an entry is chosen.
- The notice is an alert, and a hint and "Hint used" are statuses, but no screen reader has been tried.
- Forced colors. A script measures the arrow and the rings in pictures of each shelf, in both schemes and two windows. The colors are Chromium's emulated ones.
- The sounds are run in a test, but nothing checks how they sound.

## What's checked as it runs

A new fridge must have three shelves of at most five things, a puzzle can't start halfway through a move, only a dish can be taken apart, and only a place in the log can be gone to. Code that broke one of these would panic.

## The code

| In site/src | What it has |
|-|-|
| rules/ | The foods, the fridge, a game with its log, its stars (score.stet), the solver, dead ends and hints (hindsight.stet) and the puzzles, with no vars or views. moves.stet defines "legal", "shortest", "par" and "hopeless" for the claims |
| scene.stet, staging.stet | Where things stand, and the beats of a move's animation |
| play.stet, tonight.stet, diary.stet, bookmarks.stet | The state: the game, which evening it is, the best results, and the logs of half-played evenings |
| evenings.stet, keys.stet, sound.stet | Addresses, shortcuts and noises |
| views/, art/ | The page's parts with their styles, and the drawings |

The scripts in test/ drive Chromium themselves, since a page test can't force colors or list a page's animations.

It uses Stet's look, icons, dialog, tooltips, shortcuts and list keys. It leaves out extra/undo, since a game has its own log of moves and goes back by replaying them, toasts, since a notice lasts as long as its dead end and a toast in the corner would cover a phone's buttons, tabs, since the log has no panels and the recipes have to be beside the fridge where there's room, extra/data_table, since the cookbook and the meal plan are lists of pictures with no columns to sort or filter, and extra/sortable, since the player may not rearrange a shelf by hand.
