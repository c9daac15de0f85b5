// One attempt at one puzzle. A move is an opening of the door, in which one dish may come apart.
import ./cooking { Item, fully_cooked, re_forms, uses_of, winner }
import ./food { Food }
import ./fridge {
  Fridge, Spot, a_shelved_dish_is_not_lost, an_id_names_one_spot, pieces_stay_apart, stock,
  unmarked,
}
import ./moves {
  Move, after_move, after_moves, foods_in, is_allowed, is_legal, layout_of, lost_by_all,
  makes_dinner, one_more_move, only_foods_cook, only_foods_fall, only_foods_matter, serves,
}
import ./score { Score }

// `par` is the fewest openings in which the dinner can be made.
pub data Puzzle { fridge: Fridge, dinner: List<Food>, par: Int } where fridge.has_no_marks()

pub spec fn Puzzle.start(self) -> [[Food]] { layout_of(@fridge.shelves) }

// A night's log, split at the player's place. `later` has the moves of the faded entries, and
// `is_hinted` says whether Hint has pointed at a move in this try.
pub data Logbook { moves: List<Move> = [], later: List<Move> = [], is_hinted: Bool = false }

// Whether it has any entry but Start, even a faded one. A hint makes no entry.
pub fn Logbook.has_moves(self) -> Bool { not @moves.is_empty() or not @later.is_empty() }

// Whether it's as an evening first opens, with no moves and no hint.
pub fn Logbook.is_fresh(self) -> Bool {
  claim result == (self == Logbook {})

  not @has_moves() and not @is_hinted
}

// Whether a player could make all of this log's moves, and at its place still have the dinner to
// make.
pub spec fn Puzzle.is_half_played_by(self, log: Logbook) -> Bool {
  is_legal(@start(), log.moves + log.later, @dinner)
    and not makes_dinner(@start(), log.moves, @dinner)
}

// Whether all of a dinner is on the shelves at once. What's in the drawer doesn't count.
pub fn has_dinner(fridge: Fridge, dinner: [Food]) -> Bool {
  claim result == every dish in dinner {
    any shelf in fridge.shelves {
      any item in shelf { item.food == dish }
    }
  }

  claim result == serves(layout_of(fridge.shelves), dinner)

  dinner.all(dish => fridge.shelves.any(shelf => shelf.any(item => item.food == dish)))
}

// `as_opened` is the fridge as this opening found it, and `choice` is where a dish has since been
// taken apart. `moves` has the log up to the player's place, and `later` has the rest of it.
// `cleared` has the log that a restart cleared, until the door next shuts.
pub type Game {
  pub readonly puzzle: Puzzle,
  pub readonly as_opened: Fridge,
  pub readonly fridge: Fridge,
  pub readonly choice: Spot? = none,
  pub readonly moves: List<Move> = [],
  pub readonly later: List<Move> = [],
  pub readonly cleared: Logbook? = none,
  pub readonly is_hinted: Bool = false,
}
  claim every method { @puzzle == old @puzzle }
  // Nothing but a restart sheds a hint, and nothing but a hint, or undoing a restart, brings one.
  claim every method except [start_over] {
    if old @is_hinted { @is_hinted }
  }
  claim every method except [note_a_hint, take_back] {
    if @is_hinted { old @is_hinted }
  }
  // A log only loses moves to a restart, or to another move that's made in their place.
  claim every method except [start_over, shut_door, make] {
    if (old self).logbook().has_moves() { @moves + @later == old @moves + old @later }
  }
  // Whatever the player does, the count of each basic ingredient stays what it was at the start.
  claim every basic: Food { stock(@fridge, basic) == stock(@puzzle.fridge, basic) }
  claim every basic: Food { stock(@as_opened, basic) == stock(@puzzle.fridge, basic) }
  claim @as_opened.has_no_marks()
  // However a game was come by, it's just what legal moves make from the puzzle's start.
  claim is_legal(@puzzle.start(), @moves, @puzzle.dinner)
  claim is_legal(@puzzle.start(), @moves + @later, @puzzle.dinner)
  claim layout_of(@as_opened.shelves) == after_moves(@puzzle.start(), @moves)
  claim foods_in(@as_opened.drawer)
    == lost_by_all(@puzzle.start(), @moves) + foods_in(@puzzle.fridge.drawer)
  // A cleared log can only come back while there's no newer entry for it to replace.
  claim if @cleared is some(log) {
    @puzzle.is_half_played_by(log) and not @logbook().has_moves()
  }
  // Until the door shuts, nothing happens to the fridge but that one dish's coming apart.
  claim if @choice is some(spot) {
    @as_opened.has_dish_at(spot) and @fridge.is_uncooked_from(@as_opened, spot)
  } else {
    @fridge == @as_opened
  }
  // At no step of the cooking that follows does that dish re-form from the same pieces.
  claim if @choice is some(spot) {
    dish = @as_opened.shelves[spot.level][spot.at].food
    piece_ids = @as_opened.pieces_at(spot).map(piece => piece.id)
    every shelf in @fridge.shelves { not re_forms(shelf, dish, piece_ids) }
  }

pub fn Game.new(puzzle: Puzzle) -> Game {
  claim result.puzzle == puzzle and result.as_opened == puzzle.fridge
  claim result.choice is none and result.logbook().is_fresh() and result.cleared is none

  Game { puzzle, as_opened: puzzle.fridge, fridge: puzzle.fridge }
}

// The game that these moves make from the start, or none if a player couldn't have made them.
fn replayed(puzzle: Puzzle, moves: [Move]) -> Game? {
  claim (result is not none) == is_legal(puzzle.start(), moves, puzzle.dinner)
  claim if result is some(game) {
    game.puzzle == puzzle
      and game.moves == moves
      and game.later.is_empty()
      and game.choice is none
      and game.cleared is none
  }

  var game = Game(puzzle)
  for at, move in moves {
    invariant game.puzzle == puzzle
      and game.moves == moves[..at]
      and game.later.is_empty()
      and game.choice is none
      and game.cleared is none

    if not game.make(move) { return none }
  }

  game
}

// Plays a whole opening, just as a player would.
fn Game.make(edit self, move: Move) -> Bool {
  proved require @choice is none and @later.is_empty()
  claim result == is_allowed(layout_of((old @as_opened).shelves), move, @puzzle.dinner)
  claim if result {
    @moves == old @moves + [move] and @later.is_empty() and @choice is none and @cleared is none
  }

  proof only_foods_cook(@as_opened)
  if move is :uncook(spot) {
    if not @as_opened.has_dish_at(spot) { return false }
    proof a_shelved_dish_is_not_lost(@as_opened, spot)
    if not @uncook(@as_opened.item_at(spot).id) { return false }
  }

  @shut_door()
}

// Takes up a game at its place in this log. If any of that isn't legal play, or the dinner is
// already made there, it starts fresh.
pub fn Game.resumed(puzzle: Puzzle, log: Logbook) -> Game {
  claim result.puzzle == puzzle and result.choice is none and result.cleared is none
  claim if puzzle.is_half_played_by(log) {
    result.logbook() == log
  } else {
    result.logbook().is_fresh()
  }

  // Whatever was kept, coming back never makes a dinner.
  claim if result.is_won() { serves(puzzle.start(), puzzle.dinner) }

  var game = replayed(puzzle, log.moves + log.later) else return Game(puzzle)
  game.go_to(log.moves.size)
  if game.is_won() { Game(puzzle) } else { Game { ..game, is_hinted: log.is_hinted } }
}

// This is also the player's place in the log, where Start is 0.
pub fn Game.openings(self) -> Int { @moves.size }

pub fn Game.logbook(self) -> Logbook {
  Logbook { moves: @moves, later: @later, is_hinted: @is_hinted }
}

pub fn Game.score(self) -> Score { Score { openings: @openings(), is_hinted: @is_hinted } }

pub fn Game.note_a_hint(edit self) {
  claim self == Game { ..old self, is_hinted: true }

  @is_hinted = true
}

pub fn Game.all_moves(self) -> List<Move> { @moves + @later }

// A dinner counts only once the door has shut on it.
pub fn Game.is_won(self) -> Bool {
  claim result == serves(layout_of(@as_opened.shelves), @puzzle.dinner)
  claim result == makes_dinner(@puzzle.start(), @moves, @puzzle.dinner)

  has_dinner(@as_opened, @puzzle.dinner)
}

pub fn Game.dish_taken(self) -> Item? { @choice.map(spot => @as_opened.item_at(spot)) }

// Any dish that was on a shelf when the door opened can be chosen, unless another choice has tipped
// it into the drawer. A piece of one has to wait.
pub fn Game.can_uncook(self, id: Int) -> Bool {
  spec was_on_a_shelf = any spot: Spot {
    @as_opened.has_dish_at(spot) and @as_opened.shelves[spot.level][spot.at].id == id
  }

  claim result == (not @is_won() and was_on_a_shelf and uses_of(@fridge.drawer, id) == 0)

  // Nothing that lies in the drawer can be picked.
  claim every item in @fridge.drawer { not (result and item.id == id) }

  not @is_won() and @spot_of_dish(id) is not none and @fridge.drawer.all(item => item.id != id)
}

fn Game.spot_of_dish(self, id: Int) -> Spot? {
  @as_opened.dish_spots().first_where(spot => @as_opened.item_at(spot).id == id)
}

// Takes a dish apart, after putting back any other that this opening has taken apart.
pub fn Game.uncook(edit self, id: Int) -> Bool {
  claim @moves == old @moves and @cleared == old @cleared and @as_opened == old @as_opened
  claim @later == old @later
  claim result or identical(self, old self)
  claim result == (old self).can_uncook(id)
  claim if result {
    @choice is some(spot) and @as_opened.shelves[spot.level][spot.at].id == id
  }

  // It's the very dish that was clicked, or that a hint pointed at.
  claim every spot: Spot {
    if result
        and @as_opened.has_dish_at(spot)
        and @as_opened.shelves[spot.level][spot.at].id == id {
      @choice == spot
    }
  }

  if not @can_uncook(id) { return false }
  spot = @spot_of_dish(id) else panic("the dish can be uncooked")
  @fridge = @as_opened
  @fridge.uncook(spot)
  proof pieces_stay_apart(@as_opened, spot, @fridge)
  prove every other: Spot {
    if @as_opened.has_dish_at(other) and @as_opened.shelves[other.level][other.at].id == id {
      other == spot
    }
  } by {
    if @as_opened.has_dish_at(other) { an_id_names_one_spot(@as_opened, spot, other) }
  }

  @choice = spot
  true
}

pub fn Game.put_back(edit self) {
  claim @choice is none and @as_opened == old @as_opened
  claim @moves == old @moves and @later == old @later and @cleared == old @cleared

  @fridge = @as_opened
  @choice = none
}

// An opening is never spent on a move that would do nothing.
pub fn Game.can_shut(self) -> Bool {
  spec is_over = serves(layout_of(@as_opened.shelves), @puzzle.dinner)
  spec will_cook = any shelf in @fridge.shelves { winner(shelf) is not none }
  claim result == (not is_over and (@choice is not none or will_cook))

  not @is_won() and (@choice is not none or @fridge.next_cooking() is not none)
}

pub fn Game.shut_door(edit self) -> Bool {
  claim terminates
  claim result == (old self).can_shut()
  claim result or identical(self, old self)
  claim if result { @cleared is none }
  claim if result {
    @fridge.shelves == (old @fridge).shelves.map(shelf => unmarked(fully_cooked(shelf)))
      and @fridge.drawer == unmarked((old @fridge).drawer)
  }

  // The solver's claims are about this same `after_move`.
  spec move = if old @choice is some(spot) { Move.uncook(spot) } else { Move.just_shut }
  claim if result {
    @choice is none
      and @moves == old @moves + [move]
      and layout_of(@as_opened.shelves) == after_move(layout_of((old @as_opened).shelves), move)
  }

  // The next faded entry's move keeps the entries after it, and any other replaces them all.
  claim if result {
    if (old @later).first() == move {
      @moves + @later == old @moves + old @later
    } else {
      @later.is_empty()
    }
  }

  if not @can_shut() { return false }
  proof only_foods_cook(@as_opened)
  proof one_more_move(@puzzle.start(), @moves, move, @puzzle.dinner)
  proof only_foods_fall(@as_opened, move, @fridge)
  @fridge.shut_door()
  proof only_foods_matter(@as_opened, move, old @fridge, @fridge)
  @as_opened = @fridge
  made = if @choice is some(spot) { Move.uncook(spot) } else { Move.just_shut }
  @moves.push(made)
  prove foods_in(@as_opened.drawer)
    == lost_by_all(@puzzle.start(), @moves) + foods_in(@puzzle.fridge.drawer)
  if @later.first() == made { _ = @later.remove(0) } else { @later.clear() }
  @choice = none
  @cleared = none
  true
}

// Puts the game just after this many of the log's openings.
pub fn Game.go_to(edit self, place: Int) {
  require 0 <= place <= @moves.size + @later.size
  claim @moves.size == place and @moves + @later == old @moves + old @later
  claim @choice is none and @cleared == old @cleared

  // No place but the log's last has dinner made, so no dinner is served for fewer openings than
  // the log took.
  claim if @is_won() { @later.is_empty() }

  moves = @all_moves()
  there = replayed(@puzzle, moves[..place]) else panic("those moves were made once")
  self = Game { ..there, later: moves[place..], cleared: @cleared, is_hinted: @is_hinted }
}

pub fn Game.can_start_over(self) -> Bool { @choice is not none or not @logbook().is_fresh() }

// This can be taken back until the door next shuts, unless dinner is made.
pub fn Game.start_over(edit self) {
  claim @logbook().is_fresh() and @choice is none
  claim if (old self).is_won() {
    @cleared is none
  } else if (old self).logbook().has_moves() {
    @cleared == (old self).logbook()
  } else {
    @cleared == old @cleared
  }

  log = @logbook()
  if @is_won() { @cleared = none } else if log.has_moves() { @cleared = log }

  @moves.clear()
  @later.clear()
  @as_opened = @puzzle.fridge
  @fridge = @puzzle.fridge
  @choice = none
  @is_hinted = false
}

pub fn Game.can_take_back(self) -> Bool {
  @choice is not none or not @moves.is_empty() or @cleared is not none
}

// Puts back the dish that's been taken apart, or else goes back one opening, or else brings back
// the log that a restart has just cleared. That log's hint comes with it, and any since still
// counts.
pub fn Game.take_back(edit self) {
  claim @choice is none
  claim if old @choice is not none {
    @moves == old @moves and @later == old @later and @cleared == old @cleared
  } else if (old @moves).last() is some(last) {
    @moves + [last] == old @moves and @later == [last] + old @later and @cleared == old @cleared
  } else if old @cleared is some(log) {
    @cleared is none and @logbook() == Logbook { ..log, is_hinted: log.is_hinted or old @is_hinted }
  } else {
    @moves.is_empty() and @later == old @later and @cleared is none
  }

  // Until it reaches a restart, Undo is free.
  claim if old @choice is not none or (old self).logbook().has_moves() or old @cleared is none {
    @is_hinted == old @is_hinted
  }

  // Going back never makes a dinner.
  claim if @is_won() { (old self).is_won() }

  if @choice is not none { return @put_back() }
  if not @moves.is_empty() { return @go_to(@moves.size - 1) }
  log = @cleared else return
  earlier = Game.resumed(@puzzle, log)
  self = Game { ..earlier, is_hinted: earlier.is_hinted or @is_hinted }
}
