@import "stet/look";

/* The build works out the page's colors from this one. */
@palette { color: #24527a; gray: warm }

:root {
  --font-heading: "Iowan Old Style", Charter, "Bitstream Charter", Georgia, serif;
  --quake: light-dark(#b84f14, #f09a5b);
}

/* Layout and forms */

.tight { --gap: 0.375rem }
.footnote { margin-top: 0.5rem }
.short-form { max-width: 28rem }
.panel { --gap: 1.25rem }
.panel > section { margin-top: 1rem }
.stats { grid-template-columns: repeat(auto-fit, minmax(min(16rem, 100%), 1fr)) }
.field-pair { display: grid; grid-template-columns: 1fr 7rem; gap: 1rem; align-items: start }
.field-pair.even { grid-template-columns: 1fr 1fr }
.choices { display: grid; grid-template-columns: repeat(auto-fill, minmax(11rem, 1fr)); gap: 0.5rem }
.empty > .row { margin-top: 0.75rem }
.event-name small { display: inline }

@media print {
  main > header :is(button, .button) { display: none }
}

/* Tiles for covers and charges */

.tiles {
  display: grid;
  grid-template-columns: repeat(auto-fill, minmax(min(20rem, 100%), 1fr));
  gap: 1rem;
  padding: 0;
  list-style: none;
}
.tiles > li { position: relative; margin: 0; --gap: 0.5rem }
.tiles > li:hover { border-color: var(--primary) }
.tiles h2 a { color: inherit; text-decoration: none }
.tiles .badge { align-self: start; justify-self: start }
.tile-link::after { content: ""; position: absolute; inset: 0 }
.figure { font: 700 1.75rem / 1.3 var(--font-heading) }

/* The grid of losses */

.loss-grid { max-height: 75dvh; scroll-padding: 3rem 0 0 min(16rem, 40vw) }
.loss-grid th:not(:nth-last-child(3)) { white-space: normal }
.loss-grid td.loss-cell { padding: 0 }
.loss-grid td:is(.loss-cell, .total):not(:nth-child(2)) { border-inline-start: 1px solid var(--border) }
.loss-grid .event-name { display: block; width: max-content; max-width: min(15rem, 34vw); white-space: normal }
input.loss {
  width: 100%;
  min-width: 7.5rem;
  field-sizing: content;
  height: 2.625rem;
  border: 0;
  border-radius: 0;
  background: none;
  box-shadow: none;
  text-align: end;
  font-variant-numeric: tabular-nums;
}
input.loss:focus { outline: 2px solid var(--ring); outline-offset: -2px }
input.loss.blank { background: color-mix(in oklab, gold 20%, transparent) }
input.loss::placeholder { font-style: italic }
.grid-bar { min-height: 2rem }
.counts {
  display: inline-block;
  width: 0.5rem;
  height: 0.5rem;
  margin-inline-end: 0.5rem;
  border-radius: 50%;
  background: var(--quake);
}

.new-event { align-items: start }
.new-event > :first-child { flex: 0 1 20rem }
.new-event > :nth-child(2) { flex: 0 0 7rem }
.new-event > button { margin-top: 1.625rem }

/* Bars and charts */

.series-0 { --series: #3d78ad }
.series-1 { --series: #e0823d }
.series-2 { --series: #d9b53f }
.series-3 { --series: #3f9a82 }
.series-4 { --series: #9a6bb3 }
.series-5 { --series: #c9566a }
.series-6 { --series: #7fb8d9 }
.series-7 { --series: #8f6a4b }
.series-8 { --series: #93b552 }
.series-9 { --series: #e39cb7 }
.series-10 { --series: #5a5fb8 }
.series-11 { --series: #8b929a }

.swatch, .bar > span { background: var(--series, var(--primary)); print-color-adjust: exact }
.swatch { display: inline-block; width: 0.7rem; height: 0.7rem; margin-inline-end: 0.5rem; border-radius: 3px }
.bar { display: flex; height: 1.125rem }
.share { display: inline-flex; gap: 0.5rem; align-items: center }
.share .bar { width: clamp(4rem, 12vw, 10rem); height: 0.5rem; overflow: hidden; border-radius: 1rem; background: var(--muted) }
.share > :last-child { min-width: 3.75rem }
.drivers .bar { --series: var(--quake) }

.legend, .ranking { margin: 0; padding: 0; list-style: none }
.legend { display: flex; flex-wrap: wrap; gap: 0.25rem 1.25rem; margin-block: 0.75rem }
.legend li { margin: 0 }
.ranking li {
  display: grid;
  grid-template-columns: 1.75rem 15rem 1fr 10.5rem;
  gap: 0.25rem 0.75rem;
  align-items: center;
  margin: 0;
  padding-block: 0.375rem;
}
.ranking .bar > span { box-shadow: inset -1px 0 var(--background) }
.ranking :is(.rank, .number) { font-variant-numeric: tabular-nums; text-align: end }
.ranking .rank, .ranking.others { color: var(--muted-foreground) }
.ranking.worst .number { font-weight: 600 }
.ranking.others .bar { opacity: 0.4 }
.cutoff {
  display: flex;
  gap: 0.75rem;
  align-items: center;
  max-width: none;
  margin-block: 0.625rem;
  color: var(--quake);
  font-weight: 600;
}
.cutoff::after { content: ""; flex: 1; border-top: 2px dashed }

@media (width < 48rem) {
  .share .bar { display: none }
  .ranking li { grid-template-columns: 1.5rem 1fr auto }
  .ranking .bar { grid-area: 2 / 2 / 3 / 4 }
}

/* Publishing, and a branch's statement */

.publish-bar { min-height: 3.5rem; padding-block: 0.75rem }
.note {
  padding: 0.25rem 0.875rem;
  border-inline-start: 3px solid var(--quake);
  color: inherit;
  white-space: pre-line;
  overflow-wrap: anywhere;
}
.versions .note { margin-block: 0.5rem 0 }
.receipt { display: block; margin: 0; font-variant-numeric: tabular-nums }
.receipt > div { display: flex; gap: 1rem; justify-content: space-between; padding-block: 0.125rem }
.receipt > :last-child { margin-top: 0.375rem; padding-top: 0.375rem; border-top: 1px solid var(--border); font-weight: 600 }
.receipt :is(dt, dd) { margin: 0; color: inherit; font: inherit }
dialog .receipt { max-height: 40dvh; overflow: auto }
.receipt dd { white-space: nowrap }
.receipt > div:has(.below) { display: grid; grid-template-columns: 1fr auto; row-gap: 0 }
.receipt .below { grid-column: 1 / -1; color: var(--muted-foreground); white-space: normal }
.receipt .comparison { margin: 0 0 0.25rem }
.headline {
  display: grid;
  grid-template-columns: repeat(auto-fit, minmax(min(20rem, 100%), 1fr));
  gap: 1.5rem 4rem;
  align-items: center;
  padding: 1.5rem;
}
.headline p { margin: 0 }
.headline .charge { color: var(--primary-text); font: 700 clamp(2rem, 5vw, 3rem) / 1.2 var(--font-heading) }
.headline .comparison { margin-bottom: 0.5rem }
.comparison { overflow-wrap: anywhere }
.comparison strong { white-space: nowrap }

/* Signing in */

.welcome {
  display: flex;
  flex-wrap: wrap;
  gap: 2rem 5rem;
  place-content: center;
  align-items: center;
  min-height: 100dvh;
  padding: 1.5rem;
}
.welcome > :first-child { max-width: 28rem }
.welcome h1 { font-size: clamp(1.75rem, 4vw, 2.75rem); line-height: 1.15 }
.welcome .sign-in { margin: 0 }
.wordmark { display: flex; gap: 0.5rem; align-items: center; font-weight: 600 }
.wordmark svg { color: var(--quake) }

.sign-in { width: 100%; max-width: 24rem; margin-inline: auto }
.signed-out { visibility: hidden }
.sign-in-again { width: 26rem; border: 0; background: none; box-shadow: none }
.sign-in-again[open] { display: grid; gap: 1rem }
.sign-in-again > .row { order: -1 }
.sign-in-again::backdrop { background: var(--background) }
fieldset[name=code] { display: contents }
