import site
import ./bench_view { Bench }

const config = site.Config { base: "./", wasm: ["site/src/furnace"] }

view Page() {
  <div class="app dark">
    <header><h1>"Choosing the Glass"</h1></header>
    <main><Bench/></main>
  </div>
}
