import ./board { Board }
import ./preview { Preview }
import ./session

view Page() {
  <div on.keydown={if event.key == "Escape" { session.cancel() }}>
    <header>
      <img src="/icon.svg" alt="" width="28" height="28"/>
      <h1>"Tile Arranger"</h1>
      <p>"Parcel operations, with made-up figures"</p>
    </header>
    <main>
      <Board/>
      <Preview/>
    </main>
  </div>
}
