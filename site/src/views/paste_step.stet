// The first screen, where a sheet is pasted, dropped or picked from the samples.
import icons { Icon }
import uploads
import widgets/dialog
import ../rules/project { Source }
import ../rules/reading
import ../samples/samples { Sample }
import ../state
import ./illustration { Illustration }

// These outlast the screen, so that coming back to it doesn't lose what was typed.
var draft = ""
var has_headers = true
var problem: Text? = none

pub view PasteStep() {
  <main class="welcome">
    <section class="pitch">
      <h1>"Your spreadsheet is several tables " <em>"in a trench coat."</em></h1>
      <p>
        "Paste it here to find the customers, products and orders hiding in it. Settle the rows that disagree, and leave with SQL that loads."
      </p>
      <Illustration/>
    </section>
    <section class="stack">
      if state.has_sheet { <OpenSheet/> }
      <PasteForm/>
      <div class="samples">
        <span class="muted">"Or try a sample"</span>
        for sample in Sample.all {
          <button on.click={open_sample(sample)}>
            <Icon name={icons.sheet}/>
            {sample.title}
          </button>
        }
      </div>
    </section>
  </main>
}

view OpenSheet() {
  <div class="card row open-sheet">
    <div>
      <strong>{state.source.title}</strong>
      <small class="muted">
        "{state.pasted.sheet.rows.size.with_noun("row", "rows")}, in progress"
      </small>
    </div>
    <button class="ghost end" on.click={forget()}>"Forget it"</button>
    <button on.click={state.go_to(:columns)}>"Carry on"</button>
  </div>
}

view PasteForm() {
  <uploads.DropZone on.files={if value.first() is some(file) { open_file(file) }}>
    <form class="card stack" on.submit={open_draft()}>
      <label>
        "Your sheet"
        <textarea
          wrap="off"
          spellcheck="false"
          placeholder="Copy the cells from Excel, Numbers or Google Sheets and paste them here, or drop a CSV file."
          value={edit @draft}
          on.input={@problem = none}
        ></textarea>
      </label>
      if @problem is some(message) { <p class="alert danger" role="alert">{message}</p> }
      <label>
        <input type="checkbox" checked={edit @has_headers}/>"The first row has the column names"
      </label>
      <div class="row">
        <button class="primary">"Read the sheet" <Icon name={icons.arrow_right}/></button>
        <uploads.FileButton
          accept=".csv,.tsv,.txt"
          multiple={false}
          on.files={if value.first() is some(file) { open_file(file) }}
        >
          "Open a file"
        </uploads.FileButton>
        <small class="muted end"><Icon name={icons.lock}/>" It never leaves this browser."</small>
      </div>
    </form>
  </uploads.DropZone>
}

action open_draft() {
  skip if running

  await open(Source { title: "Pasted sheet", text: @draft, has_headers: @has_headers })
}

action open_sample(sample: Sample) {
  skip if running

  await open(Source { title: sample.title, text: sample.text, has_headers: true })
}

action open_file(file: File) {
  skip if running

  title = Files.name(file)
  text = await Files.read_text(file) else {
    @problem = "{title} isn't UTF-8 text. Save it as CSV UTF-8, or copy its cells and paste them."
    return
  }

  await open(Source { title, text, has_headers: @has_headers })
}

fn open(source: Source) {
  found = reading.read(source.text, has_headers: source.has_headers) catch refusal {
    @problem = refusal.message()
    return
  }

  @problem = none
  if await may_discard("Replace") { state.open(source, found.sheet) }
}

action forget() {
  skip if running

  if await may_discard("Forget") { state.forget() }
}

fn may_discard(verb: Str) -> Bool {
  if not state.has_work { return true }
  await dialog.confirm(
    "{verb} “{state.source.title}”?",
    detail: "The tables and the corrections that you made for it will be lost.",
    accept: verb,
    is_destructive: true,
  )
}
