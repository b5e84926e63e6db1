@import "stet/look";

@palette { color: #f59a3c; gray: cool }

:root {
  --night: #0c0d13;
  --casing: #171922;
  --button: #242734;
  --ink: #ece7de;
  --faint: #9a9db0;
  --glow: #7df3c4;
  --ice: #8fd4ff;
  --heat: #ffa347;
}

body { margin: 0; background: var(--night); color: var(--ink); }
p, dl, dd, figure { margin: 0; }

main {
  display: grid;
  grid-template: "top top" auto "window panel" minmax(0, 1fr) "cutaway panel" clamp(6rem, 21dvh, 13rem) / minmax(0, 1fr) 19rem;
  gap: 0.6rem;
  box-sizing: border-box;
  height: 100dvh;
  padding: 0.6rem;
  background: var(--night);
  color: var(--ink);
}

header { grid-area: top; display: flex; flex-wrap: wrap; align-items: center; gap: 0.3rem 0.6rem; }

h1 {
  margin: 0 auto 0 0.4rem;
  font: italic 700 1.55rem/1.3 Georgia, "Times New Roman", serif;
  background: linear-gradient(90deg, #ff7a3c, #ffd27a 22%, var(--ice) 42% 58%, #ffd27a 78%, #ff7a3c);
  background-clip: text;
  color: transparent;
}

button { border: 1px solid #ffffff14; background: var(--button); color: var(--ink); box-shadow: none; }
button:enabled:hover { border-color: #ffffff50; }
button[aria-pressed="true"] { border-color: var(--heat); background: #43301f; color: #ffd9ae; }

.menu { display: flex; gap: 0.35rem; max-width: 100%; overflow-x: auto; }
.menu button { position: relative; flex: none; font-size: 0.85rem; }

/* A dish's stars take no room, so winning some moves nothing. Its name slides up to clear them. */
.menu .stars { position: absolute; inset: calc(50% + 0.1rem) 0 auto; font-size: 0.75rem; line-height: 1; text-align: center; }
.menu .dish:has(+ .stars) { translate: 0 -0.4rem; }

.help { width: min(46rem, 92vw); max-width: none; font-size: 0.92rem; }
.help h2 { outline: none; }
.help p { margin: 0.45rem 0; }
.help .shortcuts { display: block; columns: 8rem 4; column-gap: 1.5rem; margin-bottom: 1rem; }
.help .shortcuts > * { break-inside: avoid; }

/* The oven's window. */
.window { grid-area: window; position: relative; overflow: hidden; border-radius: 1rem; background: black; }
.window canvas { position: absolute; inset: 0; width: 100%; height: 100%; scroll-margin: 0.4rem; touch-action: none; cursor: crosshair; }
.window canvas:focus-visible { border-radius: 1rem; outline: 2px solid var(--heat); outline-offset: -2px; }
.notice { position: absolute; inset: 0; display: grid; place-content: center; }

.caption, .steering {
  position: absolute;
  bottom: 0.7rem;
  left: 0.7rem;
  max-width: 12.5rem;
  padding: 0.5rem 0.75rem;
  border-radius: 0.6rem;
  background: #0c0d13d8;
  font-size: 0.85rem;
  line-height: 1.35;
  pointer-events: none;
}
.caption small { display: block; margin-top: 0.25rem; color: var(--heat); font-size: 0.78rem; }
.steering { display: none; right: 0.7rem; left: auto; max-width: 9rem; }
canvas:focus-visible + .steering { display: block; }

/* The cutaway, with a legend of its colors. */
.cutaway { grid-area: cutaway; position: relative; overflow: hidden; border-radius: 1rem; }
.cutaway canvas { position: absolute; inset: 0; width: 100%; height: 100%; }
.cutaway figcaption { position: absolute; top: 0.5rem; left: 0.9rem; }
.legend { position: absolute; top: 0.6rem; right: 0.9rem; display: grid; gap: 0.15rem; color: var(--faint); font-size: 0.7rem; }
.legend span::before { content: ""; display: inline-block; width: 1.8rem; height: 0.55rem; margin-right: 0.4rem; border-radius: 2px; background: var(--swatch); }
.legend-ice { --swatch: linear-gradient(90deg, #d8f6ff, #3d9bf0); }
.legend-warming { --swatch: linear-gradient(90deg, #2b2a86, #8a2390, #e8383f); }
.legend-ready { --swatch: linear-gradient(90deg, #ff9420, #fff0a0); }
.legend-dried { --swatch: #7a4524; }

/* The front panel. */
aside {
  grid-area: panel;
  display: flex;
  flex-direction: column;
  gap: 0.7rem;
  overflow-y: auto;
  padding: 0.8rem;
  border-radius: 1rem;
  background: var(--casing);
}

.display {
  padding: 0.6rem 0.9rem;
  border-radius: 0.6rem;
  background: #050c0b;
  box-shadow: inset 0 0 1.2rem #7df3c414, 0 1px 0 #ffffff18;
  color: var(--glow);
  font-family: ui-monospace, Menlo, Consolas, monospace;
  text-shadow: 0 0 0.6em color-mix(in srgb, currentColor 45%, transparent);
}
.clock { display: flex; align-items: baseline; justify-content: space-between; font-size: 2.5rem; line-height: 1.1; }
.clock small { color: inherit; font-size: 0.8rem; opacity: 0.7; }
.state { font-size: 0.85rem; letter-spacing: 0.12em; text-transform: uppercase; }
.state-heating { color: var(--heat); }
.state-ready, .state-waiting { animation: blink 0.7s infinite alternate; }
.display dl { display: grid; grid-template-columns: repeat(3, 1fr); gap: 0; margin-top: 0.5rem; }
.display dl div { display: block; }
.display dt { color: inherit; font-size: 0.7rem; opacity: 0.75; }
.display dd { font-size: 1.4rem; line-height: 1.2; }
.display .cold { color: var(--ice); }
.display .hot { color: var(--heat); }

.choices { display: grid; grid-template-columns: repeat(4, 1fr); gap: 0.35rem; margin: 0; padding: 0; border: 0; }
.choices legend, figcaption {
  margin: 0 0 0.25rem;
  padding: 0;
  color: var(--faint);
  font-size: 0.7rem;
  font-weight: 600;
  letter-spacing: 0.08em;
  text-transform: uppercase;
}
.choices button { display: grid; place-items: center; gap: 0.25rem; height: auto; padding: 0.5rem 0 0.35rem; font-size: 0.8rem; }
.duty { display: flex; width: 2rem; height: 0.55rem; margin: 0.2rem 0; overflow: hidden; border-radius: 2px; background: #00000066; }
.duty i { background: var(--heat); }
.advice { grid-column: 1 / -1; min-height: 2.7em; color: var(--faint); font-size: 0.78rem; line-height: 1.35; }

.switches { display: grid; grid-template-columns: 1fr 1fr; gap: 0.35rem; }
.switch { justify-content: start; font-size: 0.8rem; }
.switch::before { content: ""; width: 0.5rem; height: 0.5rem; border-radius: 50%; background: #00000088; }
.switch[aria-pressed="true"] { border-color: #ffffff14; background: var(--button); color: var(--ink); }
.switch[aria-pressed="true"]::before { background: var(--glow); box-shadow: 0 0 0.5rem var(--glow); }

/* The gauge is beside the lid's switch and no taller, so nothing moves when it appears. */
.lid { grid-column: 1 / -1; display: grid; grid-template-columns: 5rem minmax(0, 1fr); align-items: center; gap: 0.6rem; }
.lid-gauge { display: grid; gap: 0.15rem; height: 0; align-content: center; font-size: 0.78rem; line-height: 1.2; font-variant-numeric: tabular-nums; white-space: nowrap; }
.lid-gauge .shares { height: 0.45rem; margin: 0; }

/* The buttons share one row, so that the ledger stays in view. Their labels may take two lines. */
.serving { display: flex; gap: 0.35rem; }
.serving button { flex: 1; height: 2.6rem; padding: 0 0.4rem; font-size: 0.8rem; line-height: 1.1; white-space: normal; }
.serving .serve { flex: 1.9; border-color: #ffa34770; font-size: 1rem; }
.serving .is-ready { background: var(--heat); color: #241303; }

.chart { margin-top: auto; }
.chart svg { display: block; width: 100%; }
.chart polygon { fill: #b8407a40; }
.chart polyline { fill: none; stroke-width: 2; stroke-linejoin: round; }
.chart .hottest { stroke: var(--heat); }
.chart .coldest { stroke: var(--ice); }
.chart line { stroke: #ffffff24; }
.chart text { fill: var(--faint); font-size: 10px; text-anchor: end; }
.chart .goal line { stroke: var(--glow); stroke-dasharray: 3 3; }
.chart .goal text { fill: var(--glow); }

.ledger { color: var(--faint); font-size: 0.78rem; font-variant-numeric: tabular-nums; }
.ledger b { color: var(--ink); text-transform: none; }
.shares { display: flex; height: 0.6rem; margin-bottom: 0.25rem; overflow: hidden; border-radius: 3px; background: #00000066; }
.shares i { background: currentColor; }
.in-food { color: var(--heat); }
.in-air { color: #b79cff; }
.in-steam { color: #e6eef5; }

/* The diner's verdict, over the served plate. */
.headline { position: absolute; inset: 0.8rem 1rem auto; text-align: center; text-shadow: 0 1px 0.5rem black; pointer-events: none; animation: arrive 0.8s; }
.headline h2 { margin: 0; font: italic 700 clamp(1.3rem, 4.6vmin, 2.6rem)/1.15 Georgia, "Times New Roman", serif; }
.headline p { font-size: clamp(0.8rem, 2vmin, 1rem); }
.headline .stars { font-size: clamp(1.1rem, 3.4vmin, 1.9rem); line-height: 1; }
.stars { color: #ffffff70; }
.stars .won { color: #ffc94d; }

@keyframes arrive { from { opacity: 0; translate: 0 -1rem; } }
@keyframes blink { to { opacity: 0.4; } }

@media (max-height: 790px) {
  aside { gap: 0.4rem; padding: 0.6rem 0.8rem; }
  .clock { font-size: 1.8rem; }
  .display dl { margin-top: 0.2rem; }
  .choices button { gap: 0.1rem; padding: 0.3rem 0 0.2rem; }
  .serving button { height: 2.2rem; }
}

@media (max-width: 760px) {
  main { grid-template: "top" auto "window" calc(min(104vw, 70dvh) + 2.1rem) "cutaway" 6.2rem "panel" auto / minmax(0, 1fr); height: auto; }
  /* The caption always has room for four lines, so nothing moves under a finger when it changes. */
  .window canvas { height: calc(100% - 4.8rem); }
  .caption { inset: auto 0 0; box-sizing: border-box; min-height: 4.8rem; align-content: center; max-width: none; padding: 0.3rem 0.7rem; border-radius: 0; background: var(--casing); font-size: 0.78rem; }
  .caption small { margin: 0; }
  .steering { bottom: 5.2rem; }
  .legend { gap: 0; font-size: 0.6rem; }
  .legend span::before { width: 0.7rem; }
  .display { display: grid; grid-template-columns: minmax(8.75rem, max-content) 1fr; column-gap: 0.75rem; padding: 0.4rem 0.7rem; white-space: nowrap; }
  .display dl { grid-area: 1 / 2 / 3; column-gap: 0.5rem; }
  .clock { font-size: 1.4rem; }
  .clock small, .state, .display dt { font-size: 0.6rem; letter-spacing: 0; }
  .clock small { margin-right: auto; padding-left: 0.3rem; }
  .display dd { font-size: 1.1rem; }
}

/* On a narrow phone the figures don't fit beside the clock, so they go under it. */
@media (max-width: 380px) {
  .display { align-items: baseline; }
  .display dl { grid-area: 2 / 1 / 3 / 3; margin-top: 0.2rem; }
  .state { text-align: right; }
}

/* On a phone that's held sideways, the caption has its own column, which is wider when it's shorter. */
@media (min-width: 761px) and (max-height: 520px) {
  .window { container-type: size; --caption-width: clamp(10rem, 100cqw - 150cqh, 17rem); }
  .window canvas { left: var(--caption-width); width: calc(100% - var(--caption-width)); }
  .caption { inset: 0 auto 0 0; box-sizing: border-box; width: var(--caption-width); max-width: none; align-content: center; padding: 0.3rem 0.7rem; border-radius: 0; background: var(--casing); font-size: 0.78rem; }
  .headline { inset: 0.2rem 0.3rem auto calc(var(--caption-width) + 0.3rem); }
  .headline p { font-size: 0.72rem; line-height: 1.2; }
}

@media (prefers-reduced-motion: reduce) {
  .state, .headline { animation: none; }
}
