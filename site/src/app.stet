import widgets/toasts
import widgets/tooltips
import ./board { Board }
import ./dock { Dock }
import ./preview { Preview }
import ./session

view Page() {
  <div class="page" on.keydown={if event.key == "Escape" { session.cancel() }}>
    <header>
      <img src="/icon.svg" alt="" width="28" height="28"/>
      <h1>"Tile Arranger"</h1>
      <p>"Parcel operations, with made-up figures"</p>
    </header>
    <main>
      <div>
        <Board/>
        <Dock/>
      </div>
      <Preview/>
    </main>
    <toasts.ToastList/>
    <tooltips.Tooltips/>
  </div>
}
