import widgets/dialog { Dialog }
import widgets/shortcuts
import ./commands
import ./marks { greatest_slant, masterpiece_mark, pass_mark, shade_leeway }
import ./outline { margin_mm }
import ./rose { Ring }

pub view Help(on.close) {
  <Dialog class="help dark" aria-label="How to play" on.close={on.close()}>
    <h2 tabindex="-1" autofocus>"The commission"</h2>
    <p>
      "The window is designed. What's left is to choose where in the glass each pane comes from. Its color is up to you, but the patron asks for two things."
    </p>
    <ul>
      <li>
        <b>"Streaks that point outward. "</b>
        "A template's arrow will face the rim, so lay it along the streaks, to within {greatest_slant}° on average."
      </li>
      <li>
        <b>"A glow that brightens toward the center. "</b>
        "From the heart outward, the rings want shades of {wanted_shades()}, give or take {shade_leeway}. A pane's half toward the rim may be up to 5 paler than its inner half if its shade is off by 3 or less, and 3, 2, 1 or 0 paler if that's off by 4, 5, 6 or 7."
      </li>
    </ul>
    <p>
      "A pane passes when its marks are at least {pass_mark}%. When all of them pass, the commission is fulfilled, and averages of {masterpiece_mark}% make it a masterpiece."
    </p>
    <h2>"At the bench"</h2>
    <p>
      "Drag a template to slide it, and turn it by its knob or with the wheel. Templates keep {margin_mm}\u{a0}mm from each other and from the edges, for the cutter. Click a pane in the window to find its template."
    </p>
    <details>
      <summary>"Keys"</summary>
      <shortcuts.Sheet commands={commands.all}/>
    </details>
    <footer><button class="primary" on.click={on.close()}>"To the bench"</button></footer>
  </Dialog>
}

fn wanted_shades() -> Text { Ring.all.map(ring => "{ring.shade}").join(", ") }
