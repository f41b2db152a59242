// Shows the correction list, and hands it over.
import browser
import fields
import icons { Icon }
import extra/data_table
import widgets/dialog
import widgets/toasts
import ../formats/outline
import ../formats/writing { fixed_layers }
import ../report/corrections { Correction, list_for }
import ../report/exports { to_checklist, to_csv }
import ../rules/review { Review }
import ../workspace

pub view ExportDialog(review: Review, on.close) {
  var has_all_screens = false
  live rows = if @has_all_screens { list_for(workspace.screens) } else { list_for([review]) }
  live open_count = Set.of(@rows.filter(row => row.status == :open).map(row => row.part_id)).size

  action copy_checklist() {
    skip if running

    if await Clipboard.write(to_checklist(@rows)) {
      toasts.show("The checklist is copied.", kind: :success)
    } else {
      toasts.show("This browser wouldn't copy it. Download the CSV instead.", kind: :error)
    }
  }

  fn download_csv() {
    name = if @has_all_screens { "All screens" } else { review.name() }
    Files.download(File([to_csv(@rows)], "{name} corrections.csv"))
  }

  fn download_layout() {
    layers = fixed_layers(review)
    Files.download(File([outline.write(layers)], "{review.name()} in Arabic.txt"))
  }

  <dialog.Dialog class="roomy" aria-label="Correction list" on.close={on.close()}>
    <header>
      <h2>"Correction list"</h2>
      <div class="segmented" role="group" aria-label="Screens to list">
        <button aria-pressed={not @has_all_screens} on.click={@has_all_screens = false}>
          "This screen"
        </button>
        <button aria-pressed={@has_all_screens} on.click={@has_all_screens = true}>
          "All screens"
        </button>
      </div>
    </header>
    <p class="muted">
      "This is what to change in the Arabic layout as it was loaded. Contents follow their container."
      if @open_count > 0 {
        " {@open_count.with_noun("part is", "parts are")} still open, and listed with the suggested fix."
      }
    </p>
    <CorrectionTable corrections={@rows} shows_screen={@has_all_screens}/>
    <footer>
      <button class="ghost aside" on.click={download_layout()}>
        <Icon name={icons.file_text}/>"Save this screen's fixed layout"
      </button>
      <button on.click={on.close()}>"Close"</button>
      <button disabled={@rows.is_empty()} on.click={copy_checklist()}>
        <Icon name={icons.list_checks}/>"Copy as a checklist"
      </button>
      <button class="primary" disabled={@rows.is_empty()} on.click={download_csv()}>
        <Icon name={icons.download}/>"Download CSV"
      </button>
    </footer>
  </dialog.Dialog>
}

// A column sorts by its field, so the cause is here by its title.
data TableRow { correction: Correction, cause: Text }

TableRow is fields.Fields

view CorrectionTable(corrections: List<Correction>, shows_screen: Bool) {
  live rows = corrections.map(it => TableRow { correction: it, cause: it.trace.cause.title })
  live columns = [
    data_table.column("correction.part", "Part", cell_class: "wrap"),
    data_table.column("cause", "Cause", cell_class: "wrap"),
    data_table.column("correction.change", "Correction", width: 310, cell_class: "wrap"),
    data_table.column("correction.status", "Status", width: 150, cell_class: "wrap"),
  ]
  live table = data_table.table(@rows, row => row.correction.id, @columns, is_paged: false)

  <data_table.Table
    table={@table}
    label="Corrections"
    empty="There's nothing to correct."
    style.max-height="58vh"
  >
    view cell(shown, field) {
      row = shown.correction
      <div>
        match field {
          "correction.part" => {
            "{row.part}" if shows_screen { <small>{row.screen}</small> }
          }
          "cause" => { "{shown.cause}" <small>{row.trace.problem}</small> }
          "correction.change" => {
            "{row.change}" <small class="frames">"{row.from} → {row.to}"</small>
          }
          else => {
            <strong class="is-{row.status.name}">{row.status.title}</strong> <small dir="auto">
              {row.note}
            </small>
          }
        }
      </div>
    }
  </data_table.Table>
}
