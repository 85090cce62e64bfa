// The buttons at the end of the masthead, which act on the whole desk.
import icons { Icon }
import widgets/dialog
import widgets/menus
import ./intake/offers_dialog
import ./keys
import ./queue/cursor
import ./rules/desk { Desk }
import ./rules/sample
import ./screens
import ./state
import ./suppliers/rename_dialog

action start_over(question: Text, fresh: Desk) {
  skip if running

  detail = "This replaces all your offers, verdicts, lessons and catalog rooms."
  if await dialog.confirm(
    question,
    detail: detail,
    accept: "Replace everything",
    is_destructive: true,
  ) {
    state.change(desk => desk = copy fresh)
    cursor.select(none)
    screens.open(:queue)
  }
}

pub view Tools() {
  <div class="tools">
    <button
      class="ghost icon"
      aria-label="Undo"
      data-tip="Undo"
      disabled={not state.can_undo}
      on.click={cursor.undo()}
    >
      <Icon name={icons.undo_2}/>
    </button>
    <button
      class="ghost icon"
      aria-label="Redo"
      data-tip="Redo"
      disabled={not state.can_redo}
      on.click={cursor.redo()}
    >
      <Icon name={icons.redo_2}/>
    </button>
    <button class="add-offers" aria-label="Add offers" on.click={offers_dialog.open()}>
      <Icon name={icons.plus}/><span class="wide-only">"Add offers"</span>
    </button>
    <menus.Menu class="ghost icon" aria-label="More">
      view label() { <Icon name={icons.ellipsis}/> }
      <menus.MenuItem on.click={keys.show_help()}>"Help and shortcuts"</menus.MenuItem>
      <menus.MenuItem disabled={state.desk.suppliers().is_empty()} on.click={rename_dialog.open()}>
        "Rename a supplier"
      </menus.MenuItem>
      <menus.MenuItem on.click={start_over("Start with an empty desk?", Desk())}>
        "Start with an empty desk"
      </menus.MenuItem>
      <menus.MenuItem on.click={start_over("Load the sample?", sample.sample_desk())}>
        "Load the sample"
      </menus.MenuItem>
    </menus.Menu>
  </div>
}
