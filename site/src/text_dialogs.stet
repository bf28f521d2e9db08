// Saving the layouts as text, and loading them again.
import browser
import icons { Icon }
import uploads
import extra/code_view
import widgets/dialog
import widgets/toasts
import ./look { hidden_on_phones }
import ./rules/layout_text { Mistake, Reading }
import ./session

// A full dashboard is about 1,500 bytes, and a file that's far larger would stall the field.
const largest_file = 100_000

// The edited text that Load had when Escape closed it.
var unfinished_text: Text? = none

task discard_unfinished_text {
  restart on session.editor.dashboard

  @unfinished_text = none
}

pub view SaveDialog(on.close) {
  live text = layout_text.write(session.editor.dashboard)

  <dialog.Dialog class="text" aria-label="Save as text" on.close={on.close()}>
    <h2>"Save as text"</h2>
    <p>"This has both layouts. Keep it anywhere, and bring it back with Load."</p>
    <code_view.Code text={@text} title="dashboard.txt"/>
    <footer>
      <button on.click={on.close()}>"Close"</button>
      <button class="primary" autofocus on.click={Files.download(File([@text], "dashboard.txt"))}>
        <Icon name={icons.download}/>
        "Download"
      </button>
    </footer>
  </dialog.Dialog>
}

pub view LoadDialog(on.close) {
  var unedited_text = layout_text.write(session.editor.dashboard)
  var text = @unfinished_text else @unedited_text
  var mistake: Mistake? = none
  var last_key = ""

  fn close_for_now() {
    @unfinished_text = if @text != @unedited_text { @text } else { none }
    on.close()
  }

  fn finish() {
    @unfinished_text = none
    on.close()
  }

  fn load() {
    reading = layout_text.read(@text) catch found {
      @mistake = found
      return
    }

    session.load(reading.dashboard)
    toasts.show(summary(reading), kind: :success)
    finish()
  }

  action open(file: File) {
    restart if running

    contents = if Files.size(file) <= largest_file { await Files.read_text(file) } else { none }
    @text = contents else {
      @mistake = Mistake { message: "“{Files.name(file)}” isn't a saved layout." }
      return
    }

    load()
  }

  // Tab only leaves the field after an Escape, so it takes a second Escape to close the dialog.
  fn press_in_text(event: KeyEvent) {
    if event.key == "Escape" and @last_key != "Escape" { event.prevent_default() }
    @last_key = event.key
  }

  // The text starts out selected, so that a paste replaces it.
  task select_text {
    await next_draw()
    if document.get_element_by_id("layout-text")?.as<HTMLTextAreaElement>() is some(field) {
      field.select()
    }
  }

  // A stray click outside doesn't close this one, so its on.close is always an Escape.
  <dialog.AlertDialog class="text" aria-label="Load from text" on.close={close_for_now()}>
    <h2>"Load from text"</h2>
    <p>"Paste a saved layout over this one, edit it by hand, or drop a file on it."</p>
    <uploads.DropZone on.files={if value.first() is some(file) { open(file) }}>
      <code_view.CodeField
        aria-label="Layout text"
        value={edit @text}
        marks={marks_for(@mistake, @text)}
        on.input={@mistake = none}
        on.keydown={press_in_text(event)}
        id="layout-text"
        aria-describedby="way-out"
        autofocus
      />
    </uploads.DropZone>
    <small id="way-out" class="muted {hidden_on_phones}">
      <kbd>"Esc"</kbd>" and then "<kbd>"Tab"</kbd>" goes on to the buttons."
    </small>
    if @mistake is some(mistake) {
      <div class="alert danger" role="alert">
        if mistake.line is some(line) { "Line {line}: " }
        {mistake.message}
      </div>
    }
    <footer>
      <uploads.FileButton
        class="open"
        accept=".txt,text/plain"
        multiple={false}
        on.files={if value.first() is some(file) { open(file) }}
      >
        "Open a file"
      </uploads.FileButton>
      <button on.click={finish()}>"Cancel"</button>
      <button class="primary" on.click={load()}>"Load text"</button>
    </footer>
  </dialog.AlertDialog>
}

fn marks_for(mistake: Mistake?, text: Str) -> List<code_view.Mark> {
  line = mistake?.line else return []
  content = text.lines().get(line - 1) else return []
  [code_view.Mark { line, start: 0, end: content.size }]
}

fn summary(reading: Reading) -> Text {
  var text = "Loaded {reading.dashboard.wide.tiles.size.with_noun("tile", "tiles")}."
  if reading.closed_gaps { text.add(" Gaps were closed.") }
  if reading.redid_narrow {
    text.add(" The narrow layout was redone to match the wide one.")
  }

  text
}
