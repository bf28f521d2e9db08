import widgets/toasts
import widgets/tooltips
import ./announce
import ./board { Board }
import ./dock { Dock }
import ./keys
import ./narrow_pane { NarrowPane }
import ./session
import ./taps  // Its task watches the whole page.
import ./toolbar { Toolbar }

view Page() {
  <div class="page" on.keydown={keys.press_on_page(event)}>
    <header>
      <img src="/icon.svg" alt="" width="28" height="28"/>
      <h1>"Tile Arranger"</h1>
      <p>"Parcel operations, with made-up figures"</p>
      <Toolbar/>
    </header>
    <main>
      <div>
        <Board/>
        <Dock/>
      </div>
      <NarrowPane/>
    </main>
    <announce.News/>
    <keys.Help/>
    <toasts.ToastList class.clear-of-dock={dock.is_open}/>
    // A tooltip would take the Escape that's meant to cancel a drag.
    if session.editor.hold is none { <tooltips.Tooltips/> }
  </div>
}
