# Reviews

## 2027-01-08, of 6fbaf97 (a hint costs the third star)

I found one bug, which needs the browser's storage to be full. I found none in the fridge's rules, the pars, the dead ends or the hints' moves.

### What I tried

All of it was on the built page, in Chromium.

- 2,100 random steps over the 21 nights and nine potlucks: moves, Undo, Redo, the log, Restart, Hint, reloading and Back. They took in 160 dinners and 134 hints. The shelves, drawer, pars, crosses, hints, stars and best results all agreed with a model and a search of my own. So did the shove, the preview and the counts for 473 picks.
- Restart, Undo and reloading just as the door shuts on dinner. Keys while a dialog is open or with Ctrl, a held Z, and double clicks on the dinner's dialog.
- Two tabs, a tab left open from the previous version, Back from another page, full and blocked storage, and twelve odd addresses.
- A hint on every night and one potluck, in six phone windows. The worst was night 16 at 320x568, where it moves the fridge by 18 px and leaves the buttons 2 px over the edge.
- A log of 2,000 entries, which loaded in 0.6 s.

### Bugs

**1. If storage fills up during a try, a reload sheds the hint but keeps the moves, and the dinner earns three stars.**

- Input: in a browser that has kept nothing, open night 3 and move with the soup. Fill the site's local storage, as another page on the same site could. (I added ever shorter values until not one more character fit.) Press Hint, which points at the pasta "for two stars". Reload, or go to night 1 and press Back. The log still has the soup. Move with the pasta.
- Right answer: two stars, and "2 openings, with a hint. Cook it again without one for three stars." The ticket says that a dinner made with a hint never earns three stars, and README.md that reloading and leaving a half-played evening wipe nothing. It lets moves go unsaved, but here the same try is taken up.
- What it did: three stars, and "2 openings. Nobody could do it in fewer." That result was saved, so after another reload the meal plan had "3 of 63 stars".

### For the owner to decide

README.md allows each of these, but a player could mind. I saw them all.

1. **One Undo too many replaces a clean try with an old, hinted one.** On night 21, move with the pizza, press Hint and Restart, and move with the pizza, the macaroni and the macaroni. Press Z four times, or hold it down. The log is now just the pizza, with its hint. Redo is dimmed, the three new moves are gone for good, and nothing says that the hint is back. Should Undo stop at Start once there are newer entries, or should Redo bring them back?
2. **A second tab can shed a hint, or charge for one.** Open night 3 in tabs A and B.
   - Press Hint in A, move with the soup in B, reload A, and move with the pasta there. That earns three stars, though A had a hint and nobody pressed Restart.
   - Or move with the soup in B, press Hint in A, reload B, and move with the pasta there. That earns two stars, "with a hint", though B never showed one.

   Should a hint belong to the evening, in every tab, until a Restart?
3. **Hint and then Restart in an idle tab erase another tab's kept moves.** Open night 3 in A and B, and move with the soup in B. In A, whose log has only Start, press H and R. Reload B, and its log has only Start too. Undo in A doesn't bring the move back. Should wiping a hint leave those moves alone?
4. **A touch screen doesn't show the price before it's paid.** At 375x553, tapping Hint takes the star with no tooltip. Beforehand, the price is only near the end of "How to play". Should the button itself show it?
5. **With storage full, moves are lost without a word.** Fill it, move with the soup on night 3, and reload: the log has only Start. Should the page warn, as it does when a best result can't be saved?

## 2027-01-08, of 4db44b8 (a second look)

I found one small bug, which needs a light high-contrast theme. I saw no wrong star and no lost move. The code hasn't changed since the review above, so its bug and its five questions still stand.

### What I tried

I looked where that review didn't. All of it was on the built page, in Chromium, with touch and the display settings emulated. No real screen reader was used, and I didn't listen to the sounds.

- About 2,100 hurried clicks, taps and keys over the 21 nights, without waiting for the animations. After each 25, the shelves and the drawer agreed with my own model's replay of the kept log, and a reload showed the same log.
- 1,000 potlucks. Each par agreed with my own search, no two had the same fridge, and the slowest took 0.5 s to open.
- 77 moves where one shelf cooks more than once. The preview's steps and its "It beats…" lines were right, and no ring's label covered another label or a tag. In my model, each of the first seven nights has just one way to par, and it uses the rule that the night's note teaches.
- The site in a subfolder, at index.html, with a query in its address, and with a slow script. Going back five evenings quickly, four of them potlucks.
- Best results that are cut short or garbled. Play goes on from no stars, and the old text is set aside. A page woken by Back after another tab had served a dinner kept both results.
- A dinner by the keyboard alone, Caps Lock, a held Enter, and dinner being served while the meal plan or the rules are open.
- Dark mode, high contrast, reduced motion, larger text, the dialogs on four phones, and night 21 with a hint in 180 windows from 320x300 to 2560x1080. Nothing overlapped. The buttons fell below the edge only in windows both under 544 wide and at most 480 high.

### Bugs

**1. In a light high-contrast theme, Hint takes the star, but its arrow can hardly be seen.**

- Input: turn on forced colors with a light scheme, as Windows' light contrast theme does. (In Chromium's developer tools, that's `forced-colors: active` with `prefers-color-scheme: light`.) Open night 8, which has a salad on the middle shelf and another on the bottom one. Press Hint.
- Right answer: a clear arrow over the middle shelf's salad, as in the usual colors and in a dark high-contrast theme. README.md says that Hint points at a best move, and the words don't say which salad.
- What it did: it said "Try the salad under the arrow. Dinner takes 3 openings in all, for two stars.", and drew a white arrow on the fridge's nearly white wall. The only other sign is that this salad's tag goes. Moving with the other salad makes it 4 openings.

### For the owner to decide

I saw each of these, and none is plainly against README.md.

1. **A screen reader is given the middle shelf backward.** On night 4, that shelf is cheese, shake, omelet, soup, egg from the left. The accessibility tree has egg, soup, omelet, shake, cheese, while the other two shelves run from the left, and no label says so. That night's lesson is "the one on the left wins", and it happens on that shelf. Should every shelf be read from the left, or each thing give its position?
2. **Nothing says that a try you've returned to has had a hint.** On night 1, press Hint and close the tab. On the next visit the page reads just like a fresh one, and only the undimmed Restart differs. Moving with the pancake earns two stars, "with a hint". On a long night, a player would learn that only after solving it. Should the page show that the third star is gone?
3. **Larger text pushes a phone's buttons out of view.** At 390x664 on night 21, with a hint showing and the browser's font size at 20 px, the buttons end 31 px below the edge. At 24 px they end 190 px below it, and the fridge 106 px. The page scrolls to them. Should README.md's rule for short windows hold for larger text too?
4. **Impatient clicks skip the dinner's dialog.** On night 1, pick the pancake, and click "Shut the door" about three times a second. It turns into "Next dinner" 0.7 s before the dialog opens, so you land on night 2 without seeing your stars. They are saved. Should the button wait for the dialog?
5. **H does nothing in a Russian layout.** The key in its place, which types "р", gives no hint. Should the shortcuts go by the key's place when it types no Latin letter?
