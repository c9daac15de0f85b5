# The Uncooking Fridge

This is a puzzle about a fridge that runs recipes backward. Each time that you open the door, you can take one leftover dish apart. Its ingredients shove their neighbors along the shelf, and when you shut the door, any neighbors that make up a recipe cook themselves. Your job is to make tonight's dinner in as few openings as you can.

There are 21 planned nights, of which the first seven teach the rules. After those come random potlucks.

The game is a web page made of HTML and SVG, and is written in Stet. Stet's pages are experimental, and this one has been tried only in Chromium.

## Make your first dinner

You need Stet, and Node 22.15 or later. Run this in the project's folder, and open the address that it prints.

    stet run --watch

On your first visit, the page opens night 1, "One cold pancake", and the note asks for an omelet. The cookbook says that an omelet is an egg and cheese. The shelves hold these things.

    pickles  cheese   pancake  mustard  pickles
                               milk     mustard
    flour    pickles  milk

1. **Click the pancake.** It comes apart into an egg, milk and flour. A shelf holds only five things, so the mustard and the pickles tip onto the shelf below.

       pickles  cheese   egg      milk     flour
                milk     mustard  pickles  mustard
       flour    pickles  milk

   The page rings the cheese and the egg, because they're about to cook. The pancake's own pieces can't remake it on this move.

2. **Click "Shut the door",** and watch through its window. The cheese and the egg become an omelet.

       pickles  omelet   milk     flour
                milk     mustard  pickles  mustard
       flour    pickles  milk

   Dinner is served for three stars, and the page says, "1 opening. Nobody could do it in fewer."

3. **Click "On to tomorrow"** for night 2.

You can also press S to shut the door, Z to undo, Y to redo, R to restart and H for a hint.

## The rules

The game was built from [a short brief](SPEC.md), and these rules fill it out. An *evening* is a planned night or a potluck. A *move* is one opening of the door, and ends when you shut it. A *try* is your attempt at an evening's dinner, until you restart.

### The fridge

- The count of each basic ingredient, including those inside dishes, never changes.
- You can pick one dish in each opening, and it comes apart in the cookbook's order. Picking another puts the first back. Nothing can be picked while the door is shut.
- There are three shelves of five, which tip right, left and right. Things slide back toward the wall to close any gap.
- What falls from the bottom shelf stays in the drawer, where it's counted but can't cook, be picked or be served. It has no tag, offer or Tab stop, and clicking it does nothing. If your pick has only just tipped a dish in, Undo puts it back, and then it can be picked.
- When the door shuts, neighbors that make up a recipe cook, in any order. The longest recipe wins, and then the leftmost. A new dish can cook again at once. The page rings whatever is about to cook.
- A dish that was just taken apart can't re-form from the same pieces on that move. It can if even one piece is different, as when that's swapped for its twin.
- You can also shut the door on an untouched fridge, if something would cook.

### Dinner and stars

- Dinner is made when the cooking ends with all of its dishes on the shelves.
- *Par* is the fewest openings possible, and earns three stars. Up to two more earns two stars, and anything else earns one. A try that has had a hint earns two at most. Undo, Redo, the log, the notice of a dead end and the ways back are all free.
- The dinner's dialog always gives the true number of openings. It mentions a hint only if that's what cost the star.
- An evening's best result is its dinner with the most stars, and of those, the fewest openings. The meal plan shows its stars, and a potluck's note shows its stars and its openings.
- Reloading, leaving, restarting and moving through the log never earn stars that the dinner's own moves didn't, and never worsen a best result.

### The log, Undo and Restart

- The log has "Start", and a numbered entry for each move. An entry pictures the dish that came apart, or a door if none did. Your place is marked, and a long log scrolls to keep it in view.
- Wherever you stand, the game is just what the moves up to there make from the start. The count of openings and the stars go by your place.
- Choosing an entry goes to just after that move, with no animation, and puts back any pick. That works in the middle of an animation, and after dinner too.
- Later entries stay, faded. Making the next one's move (the same dish in the same spot, or none) keeps those after it, and any other move replaces them all. A pick or a hint drops nothing.
- Undo puts back a pick, or else steps back one entry. Redo puts back any pick and steps forward, and is dimmed at the last entry. Going forward to the entry that made dinner serves it again.
- Restart clears the whole log, and wipes out any hint. So after a hint it isn't dimmed, even if the log has only Start.
- Undo takes back a Restart until the door next shuts or you leave the evening, even after a pick or a hint. The log comes back with your place and its hint, and a hint since the Restart still counts. Once the door has shut, Undo stops at Start and is dimmed there, and the new entries wait for Redo.
- There's no Restart to take back if the log had only Start. Nor is there once dinner is served, when Restart and "Cook it again" both start fresh.

### Dead ends

- A place is a dead end exactly when no series of moves makes dinner from it. The page says so unasked, to screen readers too, when the cooking ends and whenever you return there.
- The notice names no move. Its button goes back to the latest place from which dinner can be made.
- You may play on in a dead end, with the usual preview, and the notice stays while the door is open.
- The log crosses every entry that's a dead end, faded or not, from the moment that its door shuts. A pick never gives one away before that.

### Hints

- Hint puts back any pick, and points at a best move. It says how many openings dinner then takes in all, and how many stars you'd now get, which is never three.
- If that's over par, it offers to go back to the latest place from which par is possible. Nothing else makes that offer.
- At a dead end, Hint puts back any pick and just shows the notice, which is free.
- Any other hint costs that try its third star, whether or not you follow it, and even if it only says to shut the door. One or two stars stay as they are, further hints cost nothing more, and other evenings pay nothing.
- A hint counts for as long as the try lasts. Undo, the log, reloading and leaving don't wipe it out, though full storage or a second tab can, as described below. An evening that opens fresh has none.
- For exactly as long as the try has a hint, the top of the fridge says "Hint used", and shows that two stars are the most. Screen readers get that too. It covers no food, and moves neither the fridge nor the buttons.

### Evenings

- Each evening has its own address to share, from #night-1 to #night-21 and from #potluck-1 to #potluck-99999.
- An address that names no evening opens the first night that you haven't served. Once all 21 are served, it opens a random potluck.
- However you go to another evening, you see the top of the page.

### What the browser keeps

- It keeps your best results and the sound switch. For every half-played evening, it keeps the whole log, your place and whether you've had a hint.
- A move is kept from the moment that the door shuts. A hint, a Restart or a change of place is kept at once.
- However you return to an evening, it stands as you left it, with no animation, and Undo goes back through its moves one at a time. A dish that you'd only picked is whole again.
- An evening opens fresh if you left it served, or if what's kept can't be read or isn't legal play, even in a faded entry.
- Games and results that older versions saved still load, and those results keep their stars.

**Each tab has its own try,** and tabs on different evenings don't disturb each other. On the same evening the last change wins, with its hint or without. Picking a dish, putting it back or choosing the entry that you're at isn't a change, but a Restart that wipes out a hint is. A hint is added to whatever log is kept, so it erases no other tab's moves unless it can't be stored. This has three limits.

- A move in one tab replaces the moves and the hint that another tab kept, so reloading that other tab loses them.
- A hint in one tab counts against the moves that another tab kept, once that one is reloaded.
- Hint and then Restart in an idle tab erase the moves that another tab kept.

**If storage is full,** the try on the screen plays on with its log and its hint, and is kept whole at its next change if there's room by then. Until that happens, these things can be lost.

- Moves are lost without a warning, and a return finds whatever was last kept. A hint that's already kept stays so.
- If a hint can't be kept, nothing is kept for that evening, so it next opens fresh. Another hint then tries to keep the whole try too. Best results and other evenings are untouched.
- If a best result can't be kept, the page warns you, and the result is gone after a reload.

### Buttons, keys and screen readers

- A dimmed button does nothing, and nor does its key.
- Picking a dish moves the focus to "Shut the door", but never scrolls the page.
- A screen reader always gets each shelf from left to right, with the top one first and the drawer last. Tab visits the dishes in that order.
- In the log, Tab stops at your place. From there Left, Right, Home and End choose another entry.
- With forced colors, light or dark, Hint's arrow, the rings around what will cook and a dish's focus ring have a contrast of at least 3 to 1 against the fridge's wall.

### Small windows

- In a short window, such as 375x553 or 844x390, the requested dinner, the fridge, the five buttons and any notice or hint are in view together, with no food covered. The fridge shrinks to fit, and in a wide window the rest scrolls beside it. The log may be below the edge, and so may the buttons if the browser's text is enlarged.
- A notice or a hint is written on the dinner's note. In a small window it takes the place of the note's words, so that the fridge needn't shrink or move. If the page is scrolled past it when it appears, the page scrolls back.
- Where the cookbook isn't beside the fridge, "Recipes" opens it, and "Close" returns with any pick intact.

## What's proved

`stet prove` proves the following for any fridge, taking the cookbook's recipes as given. The proofs cover the code in rules/ and the choice of a best result. They don't cover the page, what the browser keeps, or the par of each planned night. Whatever is said of par here relies on that being right, and so does Start's never being a dead end.

- **Counts.** No move changes the count of any basic ingredient, and the cookbook's counts are the true ones. No shelf ever holds more than five things.
- **Picking.** Until dinner is made, you can pick any dish that was on a shelf when the door opened, unless it now lies in the drawer. Nothing there can be picked. The dish that comes apart is the very one that you picked, and never its twin.
- **Uncooking.** A dish's parts take its place in the cookbook's order, and everything lands just where the zigzag of shelves sends it, down to the drawer.
- **Cooking.** When the door shuts, the longest and then leftmost recipe on each shelf turns into its dish, again and again, and nothing else changes. That always comes to an end, and only when nothing more can cook. The preview lists exactly those steps, from the top shelf down.
- **No snapping back.** Wherever a dish's pieces land, they don't remake it on that move. Nothing holds them back on the next.
- **The cookbook.** It has just the dishes that the fridge has enough ingredients for, so it has every dish that can turn up that night.
- **Potlucks.** Every potluck's dinner can be made in its par, which is from 3 to 5, and in no fewer openings.
- **The log.** The shelves, the drawer and the counts are always just what the moves up to your place make from the start, apart from a dish that you've picked. The whole log is legal play, and each entry has the dish that really came apart. Dinner counts only if the log's own moves make it, and only at the last entry.
- **Moving through the log.** Going to an entry puts back your pick, and changes nothing in the log but your place. Making the next faded entry's move keeps the entries after it, any other move drops them, and a pick drops nothing.
- **Undo and Restart.** Undo puts back your pick, or else steps back one entry, or else brings back the log and the place that Restart cleared, if the door hasn't shut since. It never makes a dinner, and never takes a move out of the log. Only Restart does that, or another move in its place. After dinner, Restart leaves nothing to bring back.
- **Returning.** A kept log is taken up whole, at its place, if all of it is legal and dinner isn't made at that place. Otherwise the evening starts fresh, so returning never makes a dinner.
- **Dead ends.** An entry counts as a dead end exactly when no series of moves, however long, makes dinner from it. The way back leads to the latest place that isn't one.
- **Hints.** There's always a hint, except at a dead end or after dinner. Its move begins one of the shortest ways to dinner, and its number of openings is right. Just when that's over par, it offers a way back, to the latest place from which par is possible.
- **The price of a hint.** A hint counts against your try as soon as it's given, and asking at a dead end is free. While you stay on the evening, only Restart wipes it out. A try has a hint only if you got one, or if the log that you returned to or brought back with Undo had one. A hint never promises three stars.
- **Stars.** Par with no hint earns three, more than two over par earns one, and anything else earns two.
- **Best results.** An evening keeps the better of its best result and a new one, so its best never loses a star or gains an opening. No other evening's changes.

Four more rules are checked on every call, and code that broke one would panic. A new fridge has three shelves of at most five things, a puzzle can't start halfway through a move, only a dish can be taken apart, and only a place in the log can be gone to.

## What's only tested

`stet test` runs the tests, which need Chromium, and `stet test --scripts` adds the two scripts in test/.

Many tests compare the game with a plain version of the rules, which has its own search and shares only the table of recipes. That version also checks the proved moves, hints, dead ends, ways back and potlucks on random games, in case a claim says the wrong thing.

- **Par.** The solver and the plain search both confirm the par of each planned night.
- **Scoring.** Tests check that a dinner is scored by its own openings and its own try's hint, and is noted under the right evening. They also check that following a hint earns what it promised, on random games and on every planned night.
- **Potlucks' addresses.** The puzzles of 104 of the 99,999 are pinned. A change to the recipes, the rules or the generator that alters those has broken people's links.
- **What the page shows.** One test takes up to ten random steps on each planned night and three potlucks. It compares the shelves and their reading order, the preview with its rings and reasons, the ticks, the cookbook and the dishes on offer with the plain version. Others check the dimmed buttons and the cookbook's marks at random. Fixed examples cover the rest, including the first dinner above.
- **What the browser keeps.** Two tabs play, undo, restart, ask for hints, reload and change nights at random, and are compared with a plain log. In another test storage fills and empties at random, and a try is never kept without its hint. Fixed examples cover the limits above, old saved games, nonsense and illegal moves.
- **Animation.** Each beat of a move is checked on random games. Examples check that nothing moves after a return or a choice of an entry. A script checks on three nights that whatever changes its place glides there.
- **Layout.** Every planned night and one potluck are measured in 14 windows, from 568x320 and 375x553 up, with one machine's fonts. So are the longest hint and "Hint used". Notices and "Recipes" are measured on three phones.
- **Screen readers, colors and sound.** The notice is an alert, and a hint and "Hint used" are statuses, but no screen reader has been tried. A script measures contrast in Chromium's emulated forced colors. The sounds are run, but nothing checks how they sound.
- **Speed.** It isn't proved that the solver or the making of a potluck comes to an end, or how soon. A test checks that no planned night gives a hint more than 1,000 fridges to look through, and the generator passes over any potluck with more than 600.

All 99,999 potlucks have been made once, outside the tests. Making one holds up the page for about a tenth of a second, and the slowest that was timed took a second. A log of 200 entries on night 21 took 0.4 s to load, or 1.8 s with the processor slowed four times.

## The code

`stet release` writes the finished site to site/dist.

| In site/src | What it has |
|-|-|
| rules/ | The game, with no vars or views, and with its tests beside it |
| rules/food, cooking, fridge, forecast, pantry | The recipes, what cooks, the shelves, the preview and the counts |
| rules/game, score | A try with its log, and its stars |
| rules/solver, hindsight, hint | The search, dead ends and hints |
| rules/nights, potluck | The puzzles |
| rules/moves.stet | What the claims mean by "legal", "shortest", "par" and "hopeless" |
| rules/plain.tests, random_games.tests | The plain version of the rules, and the random games that tests check |
| play.stet, tonight.stet | The game that's being played, and which evening it is |
| bookmarks.stet, diary.stet | What's kept of half-played evenings and when, and the best results |
| scene.stet, staging.stet | Where things stand, and the beats of a move's animation |
| evenings.stet, keys.stet, sound.stet | Addresses, shortcuts and noises |
| app.stet, views/, art/ | The page, its parts with their styles, and the drawings |
| views/motion.stet | When a thing glides, makes an entrance or stands still |
| ../layouts.css, ../style.css | The list of the page's layouts, and the styles that its parts share |
| page_tests/ | The tests that open the page, with a file for each subject. playthrough.tests and wandering.tests play at random across them all |
| page_tests/helpers/ | What a player does, what the screen shows, what's kept, some set games, and the wanderer with its plain log |

The scripts in test/ drive Chromium themselves, since a page test can't force colors or list a page's animations.

The page uses Stet's look, icons, dialog, tooltips, shortcuts and list keys. It leaves out these of Stet's parts.

- It has no extra/undo, since a game has its own log of moves and goes back by replaying them.
- It has no toasts, since a notice lasts as long as its dead end, and a toast would cover a phone's buttons.
- It has no tabs, since the log has no panels, and the recipes have to be beside the fridge where there's room.
- It has no extra/data_table, since the cookbook and the meal plan are lists of pictures, with no columns to sort or filter.
- It has no extra/sortable, since the player may not rearrange a shelf by hand.
