import icons { Icon }
import ./keys
import ./session

pub view Toolbar() {
  <div class="toolbar">
    <button
      class="ghost icon"
      aria-label="Undo"
      data-tip="Undo"
      disabled={not session.editor.can_undo()}
      on.click={session.undo()}
    >
      <Icon name={icons.undo_2}/>
    </button>
    <button
      class="ghost icon"
      aria-label="Redo"
      data-tip="Redo"
      disabled={not session.editor.can_redo()}
      on.click={session.redo()}
    >
      <Icon name={icons.redo_2}/>
    </button>
    <button
      class="ghost icon"
      aria-label="Help"
      data-tip="Help and keys"
      on.click={keys.show_help()}
    >
      <Icon name={icons.circle_question_mark}/>
    </button>
  </div>
}
