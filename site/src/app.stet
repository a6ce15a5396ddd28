import site
import ./bench_view { Bench }
import ./panel { Panel }
import ./window_view { RoseWindow }
import ./workshop

const config = site.Config { base: "./", wasm: ["site/src/furnace"] }

view Page() {
  <div class="app dark">
    <header><h1>"Choosing the Glass"</h1></header>
    <main>
      <section class="bench" aria-label="Bench">
        <Bench/>
        if workshop.stock is none { <p class="pouring" role="status">"Pouring the glass…"</p> }
      </section>
      <section class="rose" aria-label="Window"><RoseWindow/></section>
      <Panel/>
    </main>
  </div>
}
