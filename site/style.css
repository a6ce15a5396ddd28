@import "stet/look";

@palette { color: #e8a93a; gray: warm }

:root {
  --font-heading: "Iowan Old Style", "Palatino Linotype", Palatino, Georgia, serif;
  --paper: #f4ead2;
  --passed: #9fdc9a;
  --failed: #ff9d85;
}

.app {
  --header: 3.75rem;
  min-height: 100dvh;
  padding: 0 1rem;
  background: radial-gradient(ellipse at 78% 30%, #2b2119, #14110e 65%);
}

.app > header {
  display: flex;
  align-items: center;
  gap: 0.25rem 1.5rem;
  min-height: var(--header);
}

.motto { flex: 1; margin: 0; text-align: center; font: italic 1rem var(--font-heading); color: #d9c8a6 }
.actions { display: flex; gap: 0.25rem; margin-left: auto }
[role=tablist] { border: 0; box-shadow: none }

h1, h2 { margin: 0; font-family: var(--font-heading); font-weight: 500; color: var(--paper) }
h1 { font-size: 1.6rem; white-space: nowrap }

/* The bench is as large as the window's height allows, and the rest of the width is the rose's.
   On a short screen its column stays wide enough for one row of buttons. */
.workshop {
  --height: max(100dvh - var(--header), 36rem);
  --under-bench: 5rem;
  --bench-width: calc((var(--height) - var(--under-bench)) * 1380 / 1180);
  display: grid;
  grid-template:
    "bench rose" minmax(0, 1fr)
    "bench panel" auto / min(61%, max(var(--bench-width), 45rem)) minmax(0, 1fr);
  gap: 0.5rem 1rem;
  height: var(--height);
  padding: 0 0 0.75rem;
}

@media (pointer: coarse) {
  .workshop { --under-bench: 6rem }
}

/* A press on either picture gives this the focus. It isn't a control, and Tab passes it by. */
.workshop:focus-visible { outline: none }

canvas { display: block }
#bench, #window { transition: opacity 0.5s }
.waiting :is(#bench, #window) { opacity: 0; transition: none }

.bench { grid-area: bench; position: relative }
#bench { width: min(100%, var(--bench-width)); margin-inline: auto; aspect-ratio: 1380 / 1180; touch-action: none; user-select: none }
.can-hold { cursor: grab }
.holding { cursor: grabbing }
.can-choose { cursor: pointer }

/* No size here depends on the words that show, so "Put it there" is always just where Hint was. */
.tools { display: flex; flex-wrap: wrap; justify-content: center; gap: 0.4rem 0.5rem }
.group { display: flex; align-items: center; border-radius: 0.6rem; background: rgb(244 234 210 / 0.07) }
.current { min-width: 2rem; text-align: center; font-weight: 600 }
.hint { width: 8em; padding-inline: 0.5rem }
.words { width: calc(7rem + 12.25em); max-width: 100% }
.word { flex: auto; padding-inline: 0.5rem }
.word + .word { box-shadow: -1px 0 rgb(244 234 210 / 0.15); border-start-start-radius: 0; border-end-start-radius: 0 }
/* This is as wide as its longest label, so that the other buttons stay put as that changes. */
.send { flex: none; min-width: 7rem }
.word[aria-pressed=true] { color: #ffc857 }
.guide { min-height: 2lh; margin: 0.35rem 0 0; text-align: center; color: var(--muted-foreground) }
.guide.refused { color: var(--failed) }

.pouring {
  position: absolute;
  inset: 40% 0 auto;
  text-align: center;
  font: italic 1.4rem var(--font-heading);
}

.rose { grid-area: rose; display: grid; place-items: center; container-type: size }
.rose canvas { grid-area: 1 / 1; width: 100cqmin; height: 100cqmin }

.panel { grid-area: panel; justify-self: center; width: min(100%, 34rem); min-height: 14.5rem }

.overview { display: flex; justify-content: end; align-items: center; gap: 1rem; margin-bottom: 0.6rem }
.overview .totals { flex: 1; justify-content: space-evenly; column-gap: 0.75rem }
.colors { flex: none; flex-direction: column; gap: 0; width: 6.25rem; height: auto; padding: 0.2rem 0; line-height: 1.25 }
.colors span { display: flex; align-items: center; gap: 0.3rem }
.colors small { font-weight: 400; color: var(--muted-foreground) }

.totals { display: flex; justify-content: center; gap: 0.25rem 2.25rem; margin: 0 }
.totals div { display: flex; flex-direction: column-reverse; align-items: center }
.totals dt { font-size: 0.75rem; color: var(--muted-foreground) }
.totals dd { margin: 0; font: 1.45rem/1.2 var(--font-heading); color: var(--paper) }

.inspector {
  display: grid;
  gap: 0.6rem;
  padding: 0.7rem 1rem;
  border: 1px solid rgb(244 234 210 / 0.12);
  border-radius: 0.6rem;
  background: rgb(244 234 210 / 0.04);
}

.inspector header { display: flex; align-items: baseline; gap: 0.6rem }
.inspector h2 { font-size: 1.15rem }

.measure {
  display: grid;
  grid-template: auto 0.6rem / 4rem minmax(0, 1fr) auto;
  gap: 0.25rem 0;
  font-variant-numeric: tabular-nums;
}

.measure b { font-weight: 600 }
/* If this wrapped, the panel would grow and the window above it would jump during a drag. */
.finding { overflow: hidden; white-space: nowrap; text-overflow: ellipsis; color: var(--muted-foreground) }
.mark { color: var(--failed) }
.passed { color: var(--passed) }

.gauge { grid-column: 1 / -1; position: relative; display: flex; background: rgb(244 234 210 / 0.14) }
.gauge .swatch { flex: 1 }
.gauge i { position: absolute; inset-block: -3px }
.bracket { border: 2px solid var(--passed); border-radius: 3px }
.needle { width: 4px; margin-left: -2px; border-radius: 2px; background: #fff; box-shadow: 0 0 0 1.5px #000 }

.advice { display: flex; flex-wrap: wrap; align-items: center; gap: 0.3rem; min-height: 1.5rem; margin: 0 }
.advice .swatch { width: 1.3rem; height: 1.3rem; border-radius: 4px }

.toasts { --toasts-inset: 4rem 1rem auto auto }

dialog.sunset {
  inset: 0;
  width: 100vw;
  max-width: none;
  height: 100dvh;
  max-height: none;
  margin: 0;
  padding: 0;
  border: 0;
  border-radius: 0;
  background: #080509;
  overflow: hidden;
}

#sunset { position: absolute; inset: 0; width: 100%; height: 100% }

.placard {
  position: absolute;
  inset: auto 1.25rem 1.25rem auto;
  display: grid;
  gap: 0.5rem;
  width: 20.5rem;
  padding: 1rem;
  border: 1px solid rgb(244 234 210 / 0.14);
  border-radius: 0.75rem;
  background: rgb(14 10 10 / 0.82);
  text-align: center;
}

.placard p { margin: 0 }
.placard h2 { font-size: 1.5rem }
.placard .totals { column-gap: 1.5rem }
.remark { font: italic 1rem/1.35 var(--font-heading); color: var(--muted-foreground) }
.stars { font-size: 1.4rem; line-height: 1; letter-spacing: 0.2em; color: rgb(244 234 210 / 0.2) }
.earned { color: #ffc857; text-shadow: 0 0 0.6rem #e8a93a }
.hour { display: flex; align-items: center; gap: 0.75rem; white-space: nowrap; font-variant-numeric: tabular-nums }
.hour input { flex: 1 }
.choices { display: flex; gap: 0.5rem }
.choices button { flex: 1 }

dialog.help { width: min(38rem, 100vw - 1rem); max-width: none }
.help h2 { font-size: 1.3rem; outline: none }
.help h2 + p { margin-top: 0.25rem; color: inherit }
.help ul { display: grid; gap: 0.4rem }
.help .rim-limits { max-width: 20rem; margin-inline: auto }
.help .rim-limits :is(th, td) { height: auto; padding: 0.25rem 0.6rem; text-align: center }
.help footer { text-align: end }

dialog.schemes { width: min(32rem, 100vw - 1rem); max-width: none; padding-inline: min(1.5rem, 3vw) }
.schemes h2 { margin-bottom: 0.75rem; font-size: 1.3rem; outline: none }
.presets { display: grid; grid-template-columns: repeat(4, minmax(0, 1fr)); gap: 0.4rem }
.presets button { flex-direction: column; height: auto; padding: 0.4rem 0.2rem }
.presets button[aria-pressed=true] { border-color: var(--paper); box-shadow: 0 0 0 1px var(--paper) }
.presets svg { width: 100%; height: auto }
.rings { display: grid; grid-template-columns: repeat(2, minmax(0, 1fr)); gap: 0.6rem }

@media (max-width: 78rem) {
  .app { --header: 5rem }
  .app > header { flex-wrap: wrap; align-content: center; row-gap: 0 }
  .motto { order: 1; flex-basis: 100% }
}

/* On a tall screen the window sits above the bench, so that both can be seen during a drag. */
@media (max-width: 52rem), (orientation: portrait) {
  .app { padding: 0.4rem 0.5rem 0 }
  .app > header { column-gap: 0.5rem }
  .app > header nav { order: 1; margin: 0 auto }
  h1 { font-size: 1.35rem }
  .motto { margin-top: 0.3rem; font-size: 0.85rem }
  .actions { gap: 0 }
  .actions button { padding-inline: 0.6rem }
  .actions span { position: absolute; clip-path: inset(50%); width: 1px; overflow: hidden }

  .workshop {
    --bench-width: 100%;
    grid-template:
      "rose totals" max(12rem, 28dvh)
      "bench bench" auto
      "panel panel" auto / minmax(0, 31rem) 6.5rem;
    justify-content: center;
    height: auto;
    padding-top: 0.4rem;
  }

  .panel { display: contents }
  .overview { grid-area: totals; flex-direction: column; justify-content: center; gap: 0.4rem; margin: 0 }
  .overview .totals { flex: 0 1 9rem; flex-direction: column; gap: 0 }
  .inspector { grid-area: panel }
  /* On a tablet, one row of buttons is a little wider than the bench. */
  .tools { gap: 0.3rem; margin-inline: clamp(-2.5rem, 20rem - 50vw, 0rem) }
  .tools .icon { width: 2.1rem; min-width: 0 }
  .current { min-width: 1.8rem }
  /* Hint takes what's left of its row, where "Put it there" may need two lines. */
  .group:has(.hint) { flex: 1 0 3rem; max-width: 6rem }
  .hint { width: 100%; padding: 0 0.25rem; white-space: normal; line-height: 1.1 }
  .hint svg { display: none }
  .tools button { height: auto; min-height: 2.4rem }

  /* Above the buttons, what they say is in sight whenever they are. A third line would
     spill upward, and not push them down. */
  .bench { display: flex; flex-direction: column }
  .tools { order: 1 }
  .guide { display: grid; align-content: end; height: 2lh; margin: 0 0 0.2rem; font-size: 0.85rem; line-height: 1.25 }
}

@media (orientation: portrait) {
  #sunset { height: calc(100% - 15rem) }
  .placard { inset: auto 0 0; width: auto; border-width: 1px 0 0; border-radius: 0; background: #0e0a0a }
}

/* A short, wide screen has no room for the placard over the picture. */
@media (orientation: landscape) and (max-aspect-ratio: 3 / 2), (orientation: landscape) and (max-width: 70rem) {
  #sunset { width: calc(100% - 21rem) }
  .placard { right: 0.25rem }
}
