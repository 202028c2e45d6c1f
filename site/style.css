@import "stet/look";

/* The build works out the page's colors from this one. */
@palette { color: #24527a; gray: warm }

:root {
  --font-heading: "Iowan Old Style", Charter, "Bitstream Charter", Georgia, serif;
  --quake: light-dark(#c2571a, #f09a5b);
}

.wordmark svg { color: var(--quake) }
.tight { --gap: 0.375rem }
.short-form { max-width: 28rem }

.welcome {
  display: flex;
  flex-wrap: wrap;
  gap: 2rem 5rem;
  place-content: center;
  align-items: center;
  min-height: 100dvh;
  padding: 1.5rem;
}
.welcome > :first-child { max-width: 28rem }
.welcome h1 { font-size: clamp(1.75rem, 4vw, 2.75rem); line-height: 1.15 }
.welcome .sign-in { margin: 0 }
.wordmark { display: flex; gap: 0.5rem; align-items: center; font-weight: 600 }

.sign-in { width: 100%; max-width: 24rem; margin-inline: auto }
.signed-out { visibility: hidden }
.sign-in-again { width: 26rem; border: 0; background: none; box-shadow: none }
.sign-in-again[open] { display: grid; gap: 1rem }
.sign-in-again > .row { order: -1 }
.sign-in-again::backdrop { background: var(--background) }
fieldset[name=code] { display: contents }

.field-pair { display: grid; grid-template-columns: 1fr 7rem; gap: 1rem; align-items: start }
.choices { display: grid; grid-template-columns: repeat(auto-fill, minmax(11rem, 1fr)); gap: 0.5rem }

.tiles {
  display: grid;
  grid-template-columns: repeat(auto-fill, minmax(min(20rem, 100%), 1fr));
  gap: 1rem;
  padding: 0;
  list-style: none;
}
.tiles > li { position: relative; --gap: 0.5rem }
.tiles > li:hover { border-color: var(--primary) }
.tiles h2 a { color: inherit; text-decoration: none }
.tiles h2 a::after { content: ""; position: absolute; inset: 0 }
.figure { font-size: 1.625rem; font-weight: 600; font-variant-numeric: tabular-nums }

.event-name small { display: inline }

.loss-grid { max-height: 70dvh }
.loss-grid td.loss-cell { padding: 0; border-inline-start: 1px solid var(--border) }
.loss-grid td.total { border-inline-start: 1px solid var(--border) }
.loss-grid th:not(:nth-last-child(2)) { white-space: normal }
input.loss {
  width: 100%;
  min-width: 7.5rem;
  height: 2.625rem;
  border: 0;
  border-radius: 0;
  background: none;
  box-shadow: none;
  text-align: end;
  font-variant-numeric: tabular-nums;
}
input.loss:focus { outline: 2px solid var(--ring); outline-offset: -2px }
input.loss.blank { background: color-mix(in oklab, gold 20%, transparent) }
input.loss::placeholder { font-style: italic }

.new-event { align-items: start }
.new-event > :first-child { flex: 0 1 20rem }
.new-event > :nth-child(2) { flex: 0 0 7rem }
.new-event > button { margin-top: 1.625rem }
