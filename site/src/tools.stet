// The six buttons above the desk, which take moves back, replace the calendar or ask for a hint.
import icons { Icon }
import ./game

pub view Tools() {
  <div class="tools">
    <button class="ghost small" disabled={not game.can_undo} on.click={game.undo_move()}>
      <Icon name={icons.undo_2}/>"Undo"
    </button>
    <button class="ghost small" disabled={not game.can_redo} on.click={game.redo_move()}>
      <Icon name={icons.redo_2}/>"Redo"
    </button>
    <button
      class="ghost small"
      disabled={game.calendar.decree_count() == 0 and game.position.pins.is_empty()}
      on.click={game.start_over()}
    >
      <Icon name={icons.eraser}/>"Start over"
    </button>
    <button
      class="ghost small"
      disabled={not game.has_decrees_to_clear}
      on.click={game.clear_from_here()}
    >
      <Icon name={icons.brush_cleaning}/>"Clear from here"
    </button>
    <button
      class="ghost small"
      disabled={game.best_calendar is none or game.best_calendar == game.calendar}
      on.click={game.restore_best()}
    >
      <Icon name={icons.award}/>"Best calendar"
    </button>
    <button class="ghost small" on.click={game.ask_astronomer()}>
      <Icon name={icons.telescope}/>"Hint"
    </button>
  </div>
}
