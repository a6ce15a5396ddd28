import site
import widgets/dialog { ConfirmDialog }
import widgets/shortcuts
import widgets/tabs
import widgets/toasts { ToastList }
import widgets/tooltips { Tooltips }
import ./bench_view { Bench }
import ./commands
import ./header { Header }
import ./panel { Panel }
import ./toolbar { Toolbar }
import ./window_view { RoseWindow }
import ./workshop

const config = site.Config { base: "./", wasm: ["site/src/furnace", "site/src/packing"] }

view Page() {
  var keyboard = shortcuts.Listener()

  <div
    class="app dark"
    on.keydown={
      if @keyboard.press(event, commands.listened_for()) is some(order) { commands.run(order) }
    }
  >
    <Header/>
    <main>
      <tabs.Panel id="designs" class="workshop" tabindex="-1"><Workshop/></tabs.Panel>
    </main>
    <Tooltips/>
    <ToastList/>
    <ConfirmDialog/>
  </div>
}

view Workshop() {
  is_pouring = workshop.stock is none

  <section class="bench" class.waiting={is_pouring} aria-label="Bench">
    <Bench/>
    <Toolbar/>
    if is_pouring { <p class="pouring" role="status">"Pouring the glass…"</p> }
  </section>
  <section class="rose" class.waiting={is_pouring} aria-label="Rose window"><RoseWindow/></section>
  <Panel/>
}
