@import "stet/look";
@palette { color: #5aa9e6; gray: cool }

:root { --glass: rgb(10 22 40 / 0.6); --faint: rgb(255 255 255 / 0.82); }

html, body { height: 100%; overflow: hidden; background: #0c1a30; }
main { color: white; }
canvas { position: fixed; inset: 0; width: 100%; height: 100%; touch-action: none; cursor: crosshair; }
.marker {
  position: fixed; width: 1.25rem; height: 1.25rem; translate: -50% -50%; pointer-events: none;
  border: 2px solid white; border-radius: 50%; box-shadow: 0 0 0 2px #10233f;
}

/* With Look it goes around the pin's ring, which it would otherwise hide. */
.marker.wide { width: calc(2.6vmax + 0.5rem); height: calc(2.6vmax + 0.5rem); }

/* Words float over the picture, and let the pointer through to it. */
header, footer, .freezing-level, .marks span { position: fixed; pointer-events: none; user-select: none; text-shadow: 0 1px 6px rgb(5 15 35 / 0.65); }

.freezing-level {
  left: 0; margin: 0; padding-inline: 0.5rem; translate: 0 -100%; font-size: 0.75rem; color: #dff4ff;
  border-radius: 0 0.4rem 0 0; background: rgb(10 22 40 / 0.3);
}
.marks span { right: 0; translate: 0 -50%; display: flex; align-items: center; gap: 0.2rem; font-size: 0.65rem; color: var(--faint); }
.marks span::after { content: ""; width: 0.4rem; border-top: 1px solid; }

/* The header keeps clear of the marks. */
header { inset: 0.9rem 3.5rem auto 1.25rem; display: flex; flex-wrap: wrap; justify-content: space-between; align-items: start; gap: 0.5rem 1rem; }
header hgroup { flex: 1 1 18rem; min-height: 5.75rem; align-content: start; }
h1 { margin: 0; font: italic 500 1.6rem/1.2 Georgia, "Times New Roman", serif; }
header p { margin: 0; color: var(--faint); }

header .story { color: white; }
.figures { font-size: 0.75rem; }
.figures span { white-space: nowrap; }
.figures, .account { font-variant-numeric: tabular-nums; }

.account {
  display: grid; grid-template: 1fr auto / auto auto; column-gap: 0.9rem; padding: 0.35rem 0.6rem;
  font-size: 0.68rem; line-height: 1.25; border-radius: 0.6rem; background: rgb(10 22 40 / 0.4);
}
.account p { grid-area: 1 / 2; contain: inline-size; font-size: inherit; font-style: italic; }
.account dl { display: block; margin: 0; }
.account dl:first-of-type { grid-area: 1 / 1 / 3; align-self: end; }
.account dl div { display: flex; justify-content: space-between; gap: 0.6rem; min-width: min(8.75rem, 36vw); }
.account dl div:last-child { border-top: 1px solid rgb(255 255 255 / 0.4); font-weight: 700; }
.account dt, .account dd { margin: 0; font: inherit; color: var(--faint); }

/* Where there's room, each sum is one line, so that the account ends above the highest lenses. */
@media (min-width: 66rem) {
  .account { display: block; font-size: 0.75rem; }
  .account dl { display: flex; gap: 0.4rem; }
  .account dl div { min-width: 0; gap: 0.3rem; }
  .account dl div:last-child { margin-left: auto; border: none; }
}

footer { inset: auto 0.5rem 0.75rem; display: grid; justify-items: center; gap: 0.4rem; }
.hint { margin: 0; text-align: center; }
.keys { display: block; }

.toolbar {
  display: flex; flex-wrap: wrap; justify-content: center; align-items: center; gap: 0.25rem 0.9rem;
  padding: 0.35rem; border-radius: 0.9rem; background: var(--glass); backdrop-filter: blur(10px);
  pointer-events: auto; text-shadow: none;
}
.tools { display: flex; flex-wrap: wrap; justify-content: center; gap: 0.15rem; }
.sliders { display: flex; flex-wrap: wrap; justify-content: center; gap: 0.25rem 0.7rem; }
.sliders label { display: flex; align-items: center; gap: 0.4rem; }
.sliders input { width: 5.5rem; }
.sliders span { white-space: nowrap; font-variant-numeric: tabular-nums; }
.wind span { width: 4.4em; }
.temperature span { width: 2.7em; }
.toolbar button { color: white; }
.toolbar button[aria-pressed="true"] { color: #10233f; background: #eef5ff; }

.explanation h2 { outline: none; }
.explanation p { color: inherit; }
.explanation { max-width: min(32rem, 92vw); }

.needs-gpu { position: fixed; inset: 45% 1rem auto; text-align: center; }

@media (max-width: 30rem) {
  header { left: 0.5rem; row-gap: 0.25rem; }
  header hgroup { min-height: 6.75rem; }
  .toolbar { column-gap: 0.2rem; }
  .toolbar button { padding-inline: 0.4rem; gap: 0.2rem; }
  .sliders { column-gap: 0.4rem; }
  .sliders label { gap: 0.25rem; font-size: 0.75rem; }
  .sliders input { width: 4.5rem; }
}

/* A phone on its side has little sky to spare. */
@media (max-height: 28rem) {
  header { inset: 0.3rem 3.5rem auto 0.5rem; }
  h1 { font-size: 1rem; }
  header p, .hint { font-size: 0.75rem; }
  .account { font-size: 0.62rem; line-height: 1.1; }
  .account dl div { min-width: 8rem; }
}
