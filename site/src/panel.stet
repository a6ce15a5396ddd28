// The marks for the whole window, and a closer look at the selected pane.
import icons { Icon }
import ./bench { Sheet }
import ./marks { Advice, Summary, greatest_slant, pass_mark, shade_leeway }
import ./reading { Reading }
import ./rose { Pane, Ring, Shade }
import ./scheme_view { ColorsButton }
import ./tint { Color, tint_of }
import ./workshop

pub view Panel() {
  <section class="panel" aria-label="Marks">
    <div class="overview">
      if workshop.summary is some(summary) { <Totals summary={summary}/> }
      <ColorsButton/>
    </div>
    if workshop.selected_reading is some(reading) and workshop.advice is some(advice) {
      <Inspector
        pane={workshop.work.pane()}
        sheet={workshop.work.placement().sheet()}
        wanted_sheet={workshop.layout.wanted(workshop.work.selected)}
        reading={reading}
        advice={advice}
      />
    }
  </section>
}

pub view Totals(summary: Summary) {
  <dl class="totals">
    <div><dt>"Panes that pass"</dt><dd>"{summary.passed} of {summary.panes}"</dd></div>
    <div><dt>"Streaks"</dt><dd>"{summary.streaks}%"</dd></div>
    <div><dt>"Glow"</dt><dd>"{summary.glow}%"</dd></div>
  </dl>
}

view Inspector(pane: Pane, sheet: Sheet, wanted_sheet: Sheet?, reading: Reading, advice: Advice) {
  judged = marks.judge(pane.ring, reading)

  <div class="inspector">
    <header>
      <h2>{pane.title()}</h2>
      <span class="muted source">"from the {sheet.name} sheet"</span>
    </header>
    <Measure name="Streaks" mark={judged.streaks} finding={streaks_in_words(pane.ring, reading)}>
      if pane.ring != :heart {
        <Gauge low={0} high={greatest_slant} value={reading.slant} most={90}></Gauge>
      }
    </Measure>
    <Measure name="Glow" mark={judged.glow} finding={glow_in_words(pane.ring, reading)}>
      wanted = pane.ring.shade
      <Gauge
        low={wanted - shade_leeway}
        high={wanted + shade_leeway}
        value={reading.shade}
        most={100}
      >
        <ShadeScale sheet={sheet}/>
      </Gauge>
    </Measure>
    <Guidance advice={advice} wanted={pane.ring.shade} wanted_sheet={wanted_sheet}/>
  </div>
}

fn streaks_in_words(ring: Ring, reading: Reading) -> Text {
  if ring == :heart { "Any way will do for the heart" } else { "{reading.slant}° from outward" }
}

fn glow_in_words(ring: Ring, reading: Reading) -> Text {
  shade = "Shade {reading.shade}, wanted {ring.shade}"
  if ring != :heart and reading.fade < 0 { "{shade}, rim {-reading.fade} paler" } else { shade }
}

view Measure(name: Str, mark: Int?, finding: Str, children: view()) {
  <div class="measure">
    <b>{name}</b>
    <span class="finding">{finding}</span>
    if mark is some(percent) {
      <span class="mark" class.passed={percent >= pass_mark}>"{percent}%"</span>
    }
    children()
  </div>
}

// A scale from 0 to `most`, with a bracket round the part that passes and a needle at the value.
view Gauge(low: Int, high: Int, value: Int, most: Int, children: view()) {
  scale = 100.0 / F64(most)

  <div class="gauge" aria-hidden="true">
    children()
    <i
      class="bracket"
      style.left="{F64(low) * scale}%"
      style.width="{F64(high - low) * scale}%"
    ></i>
    <i class="needle" style.left="{F64(value) * scale}%"></i>
  </div>
}

view ShadeScale(sheet: Sheet) {
  tint = tint_of(sheet)

  for step in 0..25 {
    <Swatch color={tint.color_of_shade(F64(step) * 4.0 + 2.0)}/>
  }
}

view Swatch(color: Color) {
  <span class="swatch" style.background-color="rgb({color.red} {color.green} {color.blue})"></span>
}

view Guidance(advice: Advice, wanted: Shade, wanted_sheet: Sheet?) {
  <p class="advice" class.passed={advice == :leave_it}>
    if advice == :leave_it { <Icon name={icons.check}/> }
    {advice_in_words(advice)}
    if advice is :find_paler | :find_deeper {
      for sheet in Sheet.all.filter(it => it == (wanted_sheet else it)) {
        <Swatch color={tint_of(sheet).color_of_shade(F64(wanted))}/>
      }
    }
  </p>
}

fn advice_in_words(advice: Advice) -> Text {
  match advice {
    :leave_it => "This pane passes."
    :change_color(sheet) => "This pane should be {sheet.name}."
    :turn(angle) if angle > 0 => "Turn it about {angle}° clockwise."
    :turn(angle) => "Turn it about {-angle}° counterclockwise."
    :find_straighter => "These streaks curl. Find straighter ones."
    :find_paler => "Too dark. Find glass like this:"
    :find_deeper => "Too pale. Find glass like this:"
    :swap_ends => "Its paler end faces the rim. Swap its ends."
  }
}
