# The Uncooking Fridge

A puzzle about a fridge that runs recipes backward. Turn the leftovers into tonight's dinner, in as few openings as you can.

Click a dish to take it apart. Its pieces shove their neighbors along, and tip the end ones onto the shelf below. The page rings whatever is about to cook. Shut the door, and watch through its window. There are 21 planned nights, of which the first seven teach the rules, and then random potlucks. Each has its own address to share. The keys S, Z, R and H shut the door, undo, restart and give a hint.

    stet run --watch    # serves the page, and prints its address
    stet test           # needs Node 22.15 or later, and Chromium
    stet prove
    stet release        # writes the site to site/dist

It's HTML and SVG, written in Stet. Stet's pages are experimental, and this one has been tried only in Chromium.

## The rules

From [the brief](SPEC.md):

- The count of each basic ingredient, including those inside dishes, never changes.
- When the door shuts, neighbors that make up a recipe cook. The longest recipe wins, and then the leftmost.
- A dish that was just taken apart can't re-form from the same pieces on that move.

Where the brief is silent, this page decides:

- One dish comes apart in each opening. Picking another puts the first back. The door can also shut on an untouched fridge, if something would cook.
- There are three shelves of five, which tip right, left and right. Items slide back toward the wall to close any gap. What falls from the bottom shelf stays in the drawer, where it's counted but can't cook, come apart or be served.
- A recipe's parts cook in any order, and come apart in the cookbook's order. A new dish can cook again at once. A dish can form again on the same move if even one piece is different.
- Dinner is made when the cooking ends with all of its dishes on the shelves.
- Par is the fewest openings possible, and earns three stars. Up to two more earns two, and anything else one. Undo and hints are free.
- The browser keeps your best results and the sound switch. It doesn't keep a half-played night.

## What's proved

- No move changes the count of any basic ingredient in the fridge, and no shelf ever holds more than five things.
- The neighbors that are chosen to cook on a shelf are exactly a recipe's parts. Nothing that could cook there is longer, or as long and further left. Their dish takes their place, and the rest of the shelf stays as it was.
- Cooking always comes to an end, and only when nothing more can cook.
- A dish's pieces are marked as it comes apart, and neighbors that all have that mark are never chosen to make that dish. The shelves have no marks once the move is over. That the marks last until then is only tested.

## What's only tested

- Where shoved things land, and whole moves, are compared with a second, plain version of the rules on random games.
- The solver. It checks the par of every planned night and of the first 100 potlucks, and a page test follows the hints through every planned night.
- All that the page shows, including its own count of the ingredients, and Undo, interrupted animations, addresses and saved results. The sounds are run in a test, but nothing checks how they sound.

## The code

| In site/src | What it has |
|-|-|
| rules/ | The foods, the fridge, a game, the solver and the puzzles, with no vars or views |
| scene.stet, staging.stet | Where things stand, and the beats of a move's animation |
| play.stet, tonight.stet, diary.stet | The state: the game, which evening it is, and the best results |
| evenings.stet, keys.stet, sound.stet | Addresses, shortcuts and noises |
| views/, art/ | The page's parts with their styles, and the drawings |

It uses Stet's look, icons, dialog, tooltips, shortcuts and extra/undo. It leaves out extra/data_table, since the cookbook and the meal plan are lists of pictures with no columns to sort or filter, and extra/sortable, since the player may not rearrange a shelf by hand.
