import widgets/dialog { Dialog }
import widgets/shortcuts
import ./commands
import ./marks { greatest_slant, masterpiece_mark, pass_mark, shade_leeway }
import ./outline { margin_mm }
import ./rose { Ring }

pub view Help(on.close) {
  <Dialog class="help dark" aria-label="How to play" on.close={on.close()}>
    <h2 tabindex="-1" autofocus>"The commission"</h2>
    <p>
      "The window is designed. What's left is to choose where in the glass each pane comes from. The patron asks for two things, and for the colors of any scheme that you choose."
    </p>
    <ul>
      <li>
        <b>"Streaks that point outward. "</b>
        "A template's arrow will face the rim, so lay it along the streaks, to within {greatest_slant}° on average."
      </li>
      <li>
        <b>"A glow that brightens toward the center. "</b>
        "From the heart outward, the rings want shades of {wanted_shades()}, give or take {shade_leeway}. A pane's half toward the rim may be only a little paler than its inner half:"
      </li>
    </ul>
    <RimLimits/>
    <p>
      "A pane passes when its marks are at least {pass_mark}% and it has the color that's wanted. When all of them pass, the commission is fulfilled, and averages of {masterpiece_mark}% make it a masterpiece."
    </p>
    <h2>"Colors"</h2>
    <p>
      "Colors sets this window's scheme: one of the patron's, or your own. A ring can be any color, one color, or two by turns, with the first for its odd-numbered panes. Each template's label shows the color that it wants. Changing the scheme moves nothing, and can be undone. The glass may not be able to meet a scheme of your own."
    </p>
    <h2>"At the bench"</h2>
    <p>
      "Drag a template to slide it, and turn it by its knob or with the wheel. Templates keep {margin_mm}\u{a0}mm from each other and from the edges, for the cutter. Click a pane in the window to find its template."
    </p>
    <p>
      "A broken line in the window marks each pane that doesn't pass, and Next to fix goes to the next of them."
    </p>
    <p>
      "If the selected template is on the wrong sheet, the button beside Next to fix names the right one, as in Move to honey. Press it, or M, to send the template to the matching spot there, with the same turn. Finding good glass is still up to you. If that spot is taken, the template gives way a little, or else stays where it is until you've made room."
    </p>
    <p>
      "If good glass is under the wrong petal, choose Trade and pick another pane of the same ring, in the window or on the bench. The two templates change places. With the keys, press T, step round the ring with N and P, and press Enter. Escape cancels. If you Tab to a button meanwhile, Enter uses that button."
    </p>
    <p>
      "Hint chalks a good place. If the pane wants a color, it looks only on that sheet, and spares glass for the others that need it. It may name templates that are in the way instead. Move those aside until their names go, best of all to another sheet, and ask again."
    </p>
    <details>
      <summary>"Keys"</summary>
      <shortcuts.Sheet commands={commands.all}/>
    </details>
    <footer><button class="primary" on.click={on.close()}>"To the bench"</button></footer>
  </Dialog>
}

fn wanted_shades() -> Text { Ring.all.map(ring => "{ring.shade}").join(", ") }

data RimLimit { key off_by: Text, paler_by: Int }

const rim_limits: List<RimLimit> = [
  RimLimit { off_by: "0 to 3", paler_by: 5 },
  RimLimit { off_by: "4", paler_by: 3 },
  RimLimit { off_by: "5", paler_by: 2 },
  RimLimit { off_by: "6", paler_by: 1 },
  RimLimit { off_by: "7", paler_by: 0 },
]

view RimLimits() {
  <table class="rim-limits" aria-label="Limits for a paler rim">
    <thead>
      <tr><th scope="col">"Shade is off by"</th><th scope="col">"Rim may be paler by"</th></tr>
    </thead>
    <tbody>
      for limit in rim_limits {
        <tr><td>{limit.off_by}</td><td>"{limit.paler_by}"</td></tr>
      }
    </tbody>
  </table>
}
