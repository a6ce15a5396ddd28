// The Colors control, which sets the current window's scheme.
import icons { Icon }
import widgets/dialog { Dialog }
import ./bench { Sheet }
import ./rose { Design, Pane, Ring }
import ./scheme { Colors, Preset, Scheme }
import ./tint { tint_of }
import ./workshop

live design = workshop.layout.design
live current = workshop.layout.scheme
live preset = Preset.all.first_where(it => it.scheme(@design) == @current)

fn choose(chosen: Scheme) { workshop.change(it => it.set_scheme(chosen)) }

pub view ColorsButton() {
  var is_open = false

  <button
    class="colors"
    aria-label="Colors"
    aria-describedby="scheme-name"
    on.click={@is_open = true}
  >
    <span><Icon name={icons.palette}/>"Colors"</span>
    <small id="scheme-name">{@preset?.title else "Your own"}</small>
  </button>
  if @is_open { <Chooser on.close={@is_open = false}/> }
}

view Chooser(on.close) {
  <Dialog class="schemes dark" aria-label="Color scheme" on.close={on.close()}>
    <h2 tabindex="-1" autofocus>"Colors for the {@design.name}"</h2>
    <div class="presets">
      for offered in Preset.all {
        <button aria-pressed={offered == @preset} on.click={choose(offered.scheme(@design))}>
          <Sketch design={@design} colors={offered.scheme(@design)}/>
          {offered.title}
        </button>
      }
    </div>
    <p class="muted">
      "Or choose your own. Of two colors, the first is for the odd-numbered panes."
    </p>
    <div class="rings">
      for ring in Ring.all.filter(it => @design.has(it)) { <RingColors ring={ring}/> }
    </div>
    <footer><button class="primary" on.click={on.close()}>"Done"</button></footer>
  </Dialog>
}

view RingColors(ring: Ring) {
  live choices = choices_for(ring)

  fn pick(words: Str) {
    colors = @choices.first_where(it => in_words(it) == words) else return
    choose(@current.recolored(ring, colors))
  }

  <label>
    if ring == :heart { "Heart" } else { "Ring {ring.letter}" }
    <select value={in_words(@current.colors(ring))} on.change={pick(value)}>
      for words in @choices.map(colors => in_words(colors)) {
        <option value={words}>{words}</option>
      }
    </select>
  </label>
}

fn choices_for(ring: Ring) -> List<Colors> {
  var choices: List<Colors> = [:any_color]
  for sheet in Sheet.all { choices.push(:one(sheet)) }
  if ring == :heart { return choices }
  for odd in Sheet.all {
    for even in Sheet.all.filter(it => it != odd) { choices.push(:by_turns(odd, even)) }
  }

  choices
}

fn in_words(colors: Colors) -> Text {
  match colors {
    :any_color => "Any color"
    :one(sheet) => sheet.title
    :by_turns(odd, even) if odd == even => odd.title
    :by_turns(odd, even) => "{odd.title} and {even.name}"
  }
}

// The window in flat colors. A pane that may be any color is gray.
view Sketch(design: Design, colors: Scheme) {
  <svg viewBox="-100 -100 200 200" aria-hidden="true">
    <circle r="100" fill="#15110e"/>
    for index, pane in design.panes() key index {
      color = flat_color(pane.ring, colors.wanted(pane))
      <polygon
        points={corners_of(pane, 96.0 / design.radius)}
        fill="rgb({color.red} {color.green} {color.blue})"
      />
    }
  </svg>
}

fn flat_color(ring: Ring, wanted: Sheet?) -> tint.Color {
  gray = F64(ring.shade) * 2.55
  sheet = wanted else return tint.Color { red: gray, green: gray, blue: gray }
  tint_of(sheet).color(0.25 + F64(ring.shade) / 200.0, 0.0)
}

fn corners_of(pane: Pane, scale: F64) -> Text {
  corners = pane.shape.corners.map(corner => pane.pose.place(corner) * scale)
  corners.map(corner => "{corner.x.to_fixed(1)},{corner.y.to_fixed(1)}").join(" ")
}
