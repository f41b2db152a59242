import widgets/dialog
import widgets/shortcuts
import ../commands

pub view HelpDialog(on.close) {
  <dialog.Dialog class="roomy" aria-label="How it works" on.close={on.close()}>
    <div class="columns">
      <div class="stack">
        <h2>"How it works"</h2>
        <p>
          "An Arabic screen should be the mirror image of its left-to-right original. This page works out that image, and shows where yours departs from it."
        </p>
        <ol>
          <li><strong>"Load"</strong>" both layouts with Add a screen."</li>
          <li>
            <strong>"Mark"</strong>
            " what keeps its direction, such as a logo, a phone number or playback controls. Press Mirror to see the result."
          </li>
          <li>
            <strong>"Fix or accept"</strong>
            " each difference. A red outline is where a part is, and a green one is where it belongs. You can also drag it there."
          </li>
          <li><strong>"Export"</strong>" the corrections for whoever will make them."</li>
        </ol>
        <p>
          "Each part is judged inside its own parent, so a misplaced container is reported once. Translated text may change size. Its neighbors may make room for it, and its container may hug it, as long as nothing is covered."
        </p>
        <p>
          "If both layouts say which way a part points, it has to be turned round too, unless it keeps its direction."
        </p>
        <p class="muted">"Your work is kept in this browser, and isn't sent anywhere."</p>
      </div>
      <div class="stack">
        <h2>"Keys"</h2>
        <shortcuts.Sheet commands={commands.all}/>
        <p class="muted">
          "In the tree of parts, letters search for a part. Press Tab first to use them as keys."
        </p>
      </div>
    </div>
    <footer><button on.click={on.close()}>"Close"</button></footer>
  </dialog.Dialog>
}
