import widgets/dialog
import widgets/shortcuts
import ../art/picture { Picture }
import ../keys
import ../rules/food { Food }

pub view Help(on.close) {
  <dialog.Dialog class="help paper" aria-labelledby="help-title" on.close={on.close()}>
    <header>
      <h2 id="help-title">"How to play"</h2>
      <button class="key" on.click={on.close()}>"Close"</button>
    </header>
    <p>"Get all of tonight's dinner onto the shelves at once, in as few openings as you can."</p>
    <Rule title="Uncook one dish" before={[:pancake]} after={[:egg, :milk, :flour]}>
      "Its pieces shove their neighbors along. A shelf holds five, and the rest tip onto the shelf below. "
      "What falls into the drawer stays there."
    </Rule>
    <Rule title="Shut the door" before={[:berry, :milk]} after={[:shake]}>
      "Neighbors that make up a recipe cook, in any order. A new dish can cook again at once."
    </Rule>
    <Rule
      title="Longest, then leftmost"
      before={[:egg, :cheese, :tomato]}
      after={[:omelet, :tomato]}
    >
      "When recipes compete, the longest wins. If they're equally long, the leftmost does."
    </Rule>
    <Rule title="No snapping back" before={[:egg, :milk, :flour]} after={[:egg, :milk, :flour]}>
      "A dish can't re-form from the same pieces on the move that took it apart. On the next, it can."
    </Rule>
    <Topic title="The log">
      "Each opening gets an entry. Choose one to go to just after it, or step with Undo and Redo. "
      "Openings and stars count up to your place. Later entries stay, faded, until you make a different move. "
      "Restart clears the log, and Undo brings it back until the door next shuts. Your browser keeps the log until dinner is served."
    </Topic>
    <Topic title="Dead ends">
      "If no moves can make dinner any more, a notice says so once the cooking ends, and the log crosses that entry. "
      "Its button goes back to the latest place from which dinner can be made. You may also play on."
    </Topic>
    <Topic title="Hints">
      "Hint points at a best move, and says how many openings dinner then takes, for how many stars. "
      "If that's over par, it offers to go back to where par is still possible. "
      "A hint costs the third star: once it has pointed at a move, that try earns two stars at most. "
      "Restart and “Cook it again” wipe the slate clean. Hint at a dead end is free, as are the notice, Undo, Redo and the log."
    </Topic>
    <shortcuts.Sheet commands={keys.commands}/>
  </dialog.Dialog>
}

view Rule(title: Str, before: [Food], after: [Food], children: view()) {
  <section class="rule">
    <div><h3 class="eyebrow">{title}</h3><p>children()</p></div>
    <div class="example" aria-hidden="true">
      for food in before { <span><Picture food={food}/></span> }
      "→"
      for food in after { <span><Picture food={food}/></span> }
    </div>
  </section>
}

view Topic(title: Str, children: view()) {
  <section class="rule">
    <div><h3 class="eyebrow">{title}</h3><p>children()</p></div>
  </section>
}
