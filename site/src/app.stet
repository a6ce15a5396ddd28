import site
import widgets/shortcuts
import widgets/toasts { ToastList }
import widgets/tooltips { Tooltips }
import ./bench_view { Bench }
import ./commands
import ./panel { Panel }
import ./toolbar { Toolbar }
import ./window_view { RoseWindow }
import ./workshop

const config = site.Config { base: "./", wasm: ["site/src/furnace"] }

view Page() {
  var keyboard = shortcuts.Listener()

  <div
    class="app dark"
    on.keydown={if @keyboard.press(event, commands.all) is some(order) { commands.run(order) }}
  >
    <header><h1>"Choosing the Glass"</h1></header>
    <main>
      <section class="bench" aria-label="Bench">
        <Bench/>
        <Toolbar/>
        if workshop.stock is none { <p class="pouring" role="status">"Pouring the glass…"</p> }
      </section>
      <section class="rose" aria-label="Window"><RoseWindow/></section>
      <Panel/>
    </main>
    <Tooltips/>
    <ToastList/>
  </div>
}
