// The dialog in which both editions of a screen are pasted, opened or edited.
import icons { Icon }
import router
import uploads
import extra/code_view
import widgets/dialog
import ../formats/layer { Layer }
import ../formats/outline { start_of_numbers }
import ../formats/reading { Reading, read_layout }

const largest_file_mb = 20

const example_source = """
  Contact 320x200
    Title 16,16 120x28 "Call us"
    Phone 16,64 200x44 field keep
      Code 12,10 48x24 "+971"
      Number 68,10 120x24 "4 555 0100"
    Call 16,136 96x44 button "Call"
  """

const example_arabic = """
  Contact 320x200
    Title 204,16 100x28 "اتصل بنا"
    Phone 104,64 200x44 field
      Code 12,10 48x24 "+971"
      Number 68,10 120x24 "4 555 0100"
    Call 16,136 96x44 button "اتصل"
  """

// Whoever hears `on.load` gets the original and the Arabic edition, and closes the dialog.
pub view LayoutDialog(
  title: Str,
  first_source: Str = "",
  first_arabic: Str = "",
  caution: Str = "",
  loads_unchanged: Bool = false,
  on.load: (List<Layer>, List<Layer>),
  on.close,
) {
  var source: Text = first_source
  var arabic: Text = first_arabic
  live source_reading = read_layout(@source)
  live arabic_reading = read_layout(@arabic)
  live is_changed = @source != first_source or @arabic != first_arabic

  task ask_before_a_reload {
    run while @is_changed

    await router.ask_before_leaving("Discard these layouts?")
  }

  action leave() {
    skip if running

    if @is_changed
        and not await dialog.confirm(
          "Discard these layouts?",
          accept: "Discard",
          decline: "Keep editing",
        ) {
      return
    }

    await on.close()
  }

  fn compare() {
    (:readable(source_layers), :readable(arabic_layers)) =
      (@source_reading, @arabic_reading) else return
    if not @is_changed and not loads_unchanged { return on.close() }
    on.load((source_layers, arabic_layers))
  }

  <dialog.Dialog class="roomy" aria-label={title} on.close={leave()}>
    <h2>{title}</h2>
    <p class="muted">
      "Paste, open or drop both layouts. Boxes with the same label and the same parent are compared."
      " So is translated text that's labeled with its own words, in the order that it's listed."
    </p>
    <div class="editors">
      <Editor name="Left-to-right layout" text={edit @source} reading={@source_reading}/>
      <Editor name="Arabic layout" text={edit @arabic} reading={@arabic_reading}/>
    </div>
    <Formats/>
    <footer>
      if @source.is_blank() and @arabic.is_blank() {
        <button
          class="ghost aside"
          on.click={
            @source = example_source
            @arabic = example_arabic
          }
        >
          "Fill in an example"
        </button>
      } else {
        <small class="aside muted">{caution}</small>
      }
      <button on.click={leave()}>"Cancel"</button>
      <button
        class="primary"
        disabled={@source_reading is not :readable(_) or @arabic_reading is not :readable(_)}
        on.click={compare()}
      >
        "Compare"
      </button>
    </footer>
  </dialog.Dialog>
}

view Editor(name: Str, edit text: Text, reading: Reading) {
  var file_problem = ""

  action open_file(file: File) {
    restart if running

    if Files.size(file) > largest_file_mb * 1_000_000 {
      @file_problem = "{Files.name(file)} is over {largest_file_mb} MB."
    } else if await Files.read_text(file) is some(contents) {
      @text = contents.strip_prefix("\u{feff}") else contents
      @file_problem = ""
    } else {
      @file_problem = "{Files.name(file)} isn't text. Open an outline or a JSON file."
    }
  }

  <uploads.DropZone class="editor" on.files={if value.first() is some(file) { open_file(file) }}>
    <header>
      <h3>{name}</h3>
      <uploads.FileButton
        class="small"
        aria-label="Open a file for the {name}"
        multiple={false}
        on.files={if value.first() is some(file) { open_file(file) }}
      >
        <Icon name={icons.folder_open}/>"Open a file"
      </uploads.FileButton>
    </header>
    <code_view.CodeField
      aria-label={name}
      value={edit @text}
      marks={marks_for(@text, reading)}
      on.input={@file_problem = ""}
    />
    <p class="reading" role="status">
      if not @file_problem.is_empty() {
        <span class="danger">{@file_problem}</span>
      } else {
        match reading {
          :blank => <span class="muted">"Nothing here yet."</span>
          :readable(layers) => <span class="success">
            "{layers[0].label}: {layers.size.with_noun("box", "boxes")}"
          </span>
          :unreadable(problem) => <span class="danger">{problem.message()}</span>
        }
      }
    </p>
  </uploads.DropZone>
}

// A line that can't be read is marked from its start. The numbers after a label that may run right
// to left have a mark of their own, by which layout_dialog.css keeps them out of its way.
fn marks_for(text: Str, reading: Reading) -> List<code_view.Mark> {
  bad_line = if reading is :unreadable(problem) { problem.line } else { none }
  var marks = List<code_view.Mark>()
  for index, content in text.lines() {
    line = index + 1
    var end = content.size
    if not content.cut('"').0.is_ascii() and start_of_numbers(content) is some(start) {
      marks.push(code_view.Mark { line, start, end })

      // Marks that touched would be drawn as one.
      end = max(start - 1, 0)
    }

    if line == bad_line { marks.push(code_view.Mark { line, start: 0, end }) }
  }

  marks.sorted_by(mark => (mark.line, mark.start))
}

view Formats() {
  <div class="formats">
    <p>
      <strong>"An outline"</strong>" has a line for each box, indented under its parent: "
      <code>"Label x,y WIDTHxHEIGHT \"words\""</code>
      ". Positions are from the parent's top left. After the size, "
      <code>"keep"</code>
      " protects a group, "
      <code>"left"</code>
      " or "
      <code>"right"</code>
      " says which way an arrow points, and card, banner, button, field, icon or fill sets its look."
    </p>
    <p>
      <strong>"JSON"</strong>
      " has boxes with "
      <code>"name, x, y, width, height"</code>
      " and perhaps "
      <code>"children, text, keep, points"</code>
      ". A box may have an "
      <code>"absoluteBoundingBox"</code>
      " instead, as a frame from Figma's REST API does."
    </p>
  </div>
}
