# Reviews

## 2027-01-08, of 6fbaf97 (a hint costs the third star)

I found one bug, which needs the browser's storage to be full. I found none in the fridge's rules, the pars, the dead ends or the hints' moves.

### What I tried

All of it was on the built page, in Chromium.

- 2,100 random steps over the 21 nights and nine potlucks: moves, Undo, Redo, the log, Restart, Hint, reloading and Back. They took in 160 dinners and 134 hints. The shelves, drawer, pars, crosses, hints, stars and best results all agreed with a model and a search of my own. So did the shove, the preview and the counts for 473 picks.
- Restart, Undo and reloading just as the door shuts on dinner. Keys while a dialog is open or with Ctrl, a held Z, and double clicks on the dinner's dialog.
- Two tabs, a tab left open from the previous version, Back from another page, full and blocked storage, and twelve odd addresses.
- A hint on every night and one potluck, in six phone windows. The worst was night 16 at 320x568, where it moves the fridge by 18 px and leaves the buttons 2 px over the edge.
- A log of 2,000 entries, which loaded in 0.6 s.

### Bugs

**1. If storage fills up during a try, a reload sheds the hint but keeps the moves, and the dinner earns three stars.**

- Input: in a browser that has kept nothing, open night 3 and move with the soup. Fill the site's local storage, as another page on the same site could. (I added ever shorter values until not one more character fit.) Press Hint, which points at the pasta "for two stars". Reload, or go to night 1 and press Back. The log still has the soup. Move with the pasta.
- Right answer: two stars, and "2 openings, with a hint. Cook it again without one for three stars." The ticket says that a dinner made with a hint never earns three stars, and README.md that reloading and leaving a half-played evening wipe nothing. It lets moves go unsaved, but here the same try is taken up.
- What it did: three stars, and "2 openings. Nobody could do it in fewer." That result was saved, so after another reload the meal plan had "3 of 63 stars".

### For the owner to decide

README.md allows each of these, but a player could mind. I saw them all.

1. **One Undo too many replaces a clean try with an old, hinted one.** On night 21, move with the pizza, press Hint and Restart, and move with the pizza, the macaroni and the macaroni. Press Z four times, or hold it down. The log is now just the pizza, with its hint. Redo is dimmed, the three new moves are gone for good, and nothing says that the hint is back. Should Undo stop at Start once there are newer entries, or should Redo bring them back?
2. **A second tab can shed a hint, or charge for one.** Open night 3 in tabs A and B.
   - Press Hint in A, move with the soup in B, reload A, and move with the pasta there. That earns three stars, though A had a hint and nobody pressed Restart.
   - Or move with the soup in B, press Hint in A, reload B, and move with the pasta there. That earns two stars, "with a hint", though B never showed one.

   Should a hint belong to the evening, in every tab, until a Restart?
3. **Hint and then Restart in an idle tab erase another tab's kept moves.** Open night 3 in A and B, and move with the soup in B. In A, whose log has only Start, press H and R. Reload B, and its log has only Start too. Undo in A doesn't bring the move back. Should wiping a hint leave those moves alone?
4. **A touch screen doesn't show the price before it's paid.** At 375x553, tapping Hint takes the star with no tooltip. Beforehand, the price is only near the end of "How to play". Should the button itself show it?
5. **With storage full, moves are lost without a word.** Fill it, move with the soup on night 3, and reload: the log has only Start. Should the page warn, as it does when a best result can't be saved?
