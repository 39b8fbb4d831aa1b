@import "stet/look";

@palette { color: #1f9fb0 }

:root {
  --radius: 14px;
  --font-sans: ui-rounded, "SF Pro Rounded", "Nunito", "Varela Round", system-ui, sans-serif;
  --font-heading: var(--font-sans);
  --deep: #082730;
  --foam: #eefafa;
  --faint: #a9ced2;
  --duck: #ffd23f;
  background: var(--deep);
}

/* The room, with the finger between two columns of controls */

.bathroom {
  display: grid;
  grid-template: "left . right" 100dvh / 19rem 1fr 19rem;
  background: var(--deep);
  color: var(--foam);
  --stage-width: min(100cqw - 36rem, 100cqh * 232 / 256);
}

.scene {
  position: relative;
  display: grid;
  grid-area: 1 / 1 / 2 / -1;
  place-items: end center;
  overflow: clip;
  isolation: isolate;
  container-type: size;
  background:
    radial-gradient(ellipse at 50% 35%, transparent 25%, #041920c0),
    linear-gradient(#0a2f39 3px, transparent 0) 50% 0 / 96px 96px,
    linear-gradient(90deg, #0a2f39 3px, transparent 0) 50% 0 / 96px 96px,
    #14505d;
}

.side {
  z-index: 2;
  display: flex;
  flex-direction: column;
  gap: 0.75rem;
  padding: 1rem;
  overflow-y: auto;
  scrollbar-width: thin;
}

.side.left { grid-area: left }
.side.right { grid-area: right }

.side > section {
  display: grid;
  gap: 0.65rem;
  padding: 0.8rem;
  border: 1px solid #ffffff1c;
  border-radius: 20px;
  background: #06222bdd;
}

.side p { margin: 0 }
.side > header { padding: 0.2rem 0.4rem }
.side h1 { margin: 0; font-size: 2.1rem; font-weight: 800 }
.side > section > h2 { margin: 0; font-size: 1rem }
.side > header p, .hint, .note { color: var(--faint); font-size: 0.9rem; line-height: 1.35 }
.hint { min-height: 2.7em }

/* The stage is 232 cells wide and 256 high, and the finger's canvas covers the middle 192. */

.stage {
  position: relative;
  width: var(--stage-width);
  aspect-ratio: 232 / 256;
  user-select: none;
  -webkit-user-select: none;
}

.stage > * { position: absolute; inset: 0; width: 100%; height: 100% }
.stage > .finger { left: calc(100% * 20 / 232); width: calc(100% * 192 / 232) }
.stage > svg { overflow: visible }
.touch { z-index: 1; touch-action: none; cursor: grab; outline: none }
.touch:active { cursor: grabbing }

.mark, .cursor {
  fill: none;
  stroke: white;
  stroke-width: 1.8;
  stroke-linecap: round;
  stroke-linejoin: round;
  filter: drop-shadow(0 0 1px #3a120c);
  pointer-events: none;
}

.mark .ring { stroke-width: 0.8; opacity: 0.6 }
.touch:not(:focus-visible) .cursor { display: none }
.lamp { cursor: move; outline: none; filter: drop-shadow(0 0 1.5px #7a4a00) }
.lamp .reach { fill: transparent }
.lamp:is(:hover, :focus-visible) .reach { stroke: white; stroke-width: 0.8 }
.lamp text { fill: #ffe9a0; font-size: 5px; font-weight: 700; text-anchor: middle }
.lamp .bulb { fill: #fff6d6 }
.lamp path { stroke: #ffe9a0; stroke-width: 1.4; stroke-linecap: round }

/* A head is small, and the clear circle round it suits a finger. That's 45px on a 390px phone. */

.peg { cursor: move; outline: none }
.peg .reach { fill: transparent }
.peg:is(:hover, :focus-visible) .reach { stroke: white; stroke-width: 1 }
.peg .head { fill: var(--duck); stroke: var(--deep); stroke-width: 0.6 }
.peg path { fill: none; stroke: var(--deep); stroke-width: 2.6; stroke-linecap: round; stroke-linejoin: round }

@container (width >= 72rem) and (height >= 40rem) {
  .peg .reach { scale: 0.68 }
}

/* This lies below the joint, so it hides no pad, and moves no button when it appears. */

.stage > .reminder { z-index: 1; display: grid; place-items: end center; pointer-events: none }

.reminder p {
  margin: 0 0 0.2rem;
  padding: 0.15rem 0.7rem;
  border-radius: 1rem;
  background: var(--deep);
  color: var(--duck);
  font-size: clamp(0.75rem, 3.5vw, 1rem);
}

/* Tools */

.tools { display: grid; grid-template-columns: 1fr 1fr; gap: 0.5rem }

.tool {
  display: grid;
  justify-items: center;
  justify-content: center;
  gap: 0.2rem;
  padding: 0.6rem 0 0.45rem;
  border-radius: var(--radius);
  background: #ffffff14;
  font-weight: 700;
  transition: background 0.15s;
}

:is(.tool, .option):hover { background: #ffffff28 }
:is(.tool, .option)[aria-pressed="true"] { background: var(--foam); color: var(--deep) }

.tool svg {
  width: 2.4rem;
  height: 2.4rem;
  fill: none;
  stroke: currentColor;
  stroke-width: 2.2;
  stroke-linecap: round;
  stroke-linejoin: round;
}

.options { display: flex; flex-wrap: wrap; gap: 0.5rem }
.options > div { display: flex; flex: auto; gap: inherit }

.option {
  display: flex;
  flex: auto;
  align-items: center;
  justify-content: center;
  gap: 0.4rem;
  min-height: 2.75rem;
  padding: 0 0.3rem;
  border-radius: var(--radius);
  background: #ffffff14;
  font-weight: 700;
  transition: background 0.15s;
}

.track { flex: none; width: 1.8rem; padding: 2px; border-radius: 1rem; background: #ffffff50 }
.track::after { content: ""; display: block; width: 0.8rem; height: 0.8rem; border-radius: 50%; background: var(--foam) }
[aria-checked="true"] > .track { background: var(--duck) }
[aria-checked="true"] > .track::after { margin-left: auto; background: var(--deep) }

/* Soaking and drying */

.side > .bath { grid-template-columns: 1fr 1fr; column-gap: 0.5rem }

.big {
  display: flex;
  align-items: center;
  justify-content: center;
  gap: 0.45rem;
  min-height: 3rem;
  border-radius: var(--radius);
  background: #ffffff14;
  font-weight: 700;
  transition: background 0.15s;
}

.big svg { width: 1.4rem; height: 1.4rem }
.big:hover { background: #ffffff28 }
.big[aria-pressed="true"] { background: var(--foam); color: var(--deep) }
.big[aria-disabled="true"] { background: #ffffff14; opacity: 0.45; cursor: default }

.wetness {
  display: grid;
  grid-column: 1 / -1;
  grid-template-columns: 1fr 7em;
  align-items: center;
  color: var(--faint);
  font-size: 0.9rem;
  font-variant-numeric: tabular-nums;
  text-align: end;
}

.bar { height: 0.6rem; border-radius: 1rem; background: #ffffff1c }
.bar > div { height: 100%; border-radius: inherit; background: #58d3e6 }

/* Skin tones */

.side > .tones { grid-template-columns: 1fr repeat(4, auto); align-items: center; gap: 0.5rem }
.tone { width: 2rem; height: 2rem; border-radius: 50% }
.tone[aria-pressed="true"] { box-shadow: 0 0 0 2px var(--deep), 0 0 0 4px var(--foam) }

/* Under the skin */

.slice { width: 100%; border-radius: 10px; background: #ffffff0d }
.slice .pad { fill: #d96a72 }
.slice .skin { fill: none; stroke-linejoin: round }
.slice text { fill: var(--foam); font-size: 6px; font-weight: 700; text-anchor: middle }
.slice .on-pad { fill: #3d0d14 }

.reading { display: flex; justify-content: space-between; font-variant-numeric: tabular-nums }
.reading strong { color: var(--duck) }
.gauge { position: relative; margin-bottom: 1.15rem }
.gauge.buckling > div { background: var(--duck) }

.gauge > span {
  position: absolute;
  top: -0.25rem;
  padding: 1rem 0 0 0.35rem;
  border-left: 2px solid var(--foam);
  color: var(--faint);
  font-size: 0.78rem;
  line-height: 1;
  white-space: nowrap;
}

.thickness { display: flex; align-items: center; gap: 0.75rem; font-weight: 700 }
.thickness input { flex: 1; min-width: 0 }

/* Prints */

.side > .gallery { display: flex; flex-direction: column; min-height: 9rem }
.big.press { flex: none; background: var(--duck); color: var(--deep) }
.big.press:hover { background: #ffe07a }

.trouble { display: flex; align-items: center; justify-content: space-between; gap: 0.5rem }
.trouble p { color: var(--duck); font-size: 0.9rem; line-height: 1.35 }
.trouble button { flex: none }

.wall {
  display: grid;
  grid-template-columns: repeat(auto-fill, minmax(4.4rem, 1fr));
  gap: 0.6rem;
  margin: -0.3rem;
  padding: 0.4rem 0.3rem;
  overflow-y: auto;
  scrollbar-width: thin;
  list-style: none;
}

.wall:not(:has(li)) { display: none }
.wall li { margin: 0; rotate: -2deg }
.wall li:nth-last-child(even) { rotate: 2deg }
.pinned { position: relative; display: block; width: 100%; transition: scale 0.15s }
.pinned:hover { scale: 1.06 }
.pinned span { position: absolute; right: 0.25rem; bottom: 0; color: #5a5140; font-size: 0.75rem }
.pinned canvas, .close-look canvas { display: block; width: 100%; border-radius: 5px; background: #fcf7eb }

.close-look { width: clamp(19rem, (100dvh - 12rem) * 0.75, 34rem) }
.close-look footer { flex-wrap: wrap }
.close-look footer button { flex: auto }
.put-back { width: 100% }

@media (prefers-reduced-motion: no-preference) {
  .wall li { animation: pin 0.35s ease-out }
}

@keyframes pin { from { scale: 0.3; opacity: 0 } }

/* Dialogs */

dialog { background: var(--deep) }
dialog :is(header, footer) { display: flex; align-items: center; justify-content: space-between }
dialog h2 { margin: 0; font-size: 1.25rem }
.big.why { flex: none; border: 1px solid #ffffff1c; border-radius: 20px; background: #06222bdd }
.big.why:hover { background: #123944 }
.help { width: 36rem; line-height: 1.5 }
.help h3 { margin: 0.5rem 0 0; color: var(--duck) }
.help .shortcuts { display: block; columns: 2; column-gap: 2rem }

/* Notices scroll before they can cover the pad or the wall. The widget's own limit is inline. */

.toasts { max-height: 20dvh !important; overflow: hidden auto; scrollbar-width: thin }

/* Scenery */

.weather { pointer-events: none }
.weather, .wind, .water { position: absolute; inset: 0 }
.wind { opacity: 0; background: linear-gradient(90deg, #ffb35c20, transparent); transition: opacity 0.6s }
.drying .wind { opacity: 1 }

.wind i {
  position: absolute;
  width: 22%;
  height: 4px;
  border-radius: 4px;
  background: linear-gradient(90deg, transparent, #ffe6bfb0);
  animation: gust 1s linear infinite paused;
}

.drying .wind i { animation-play-state: running }

.water {
  height: 104%;
  translate: 0 93%;
  background: linear-gradient(#2fc0e0d0, #1fb4e424 8%, #1698d830);
  transition: translate 1.4s ease-in-out;
}

.soaking .water { translate: 0 -3.8% }

/* The foam is a row of overlapping bubbles that drifts sideways. */
.water::after {
  content: "";
  position: absolute;
  inset: -17px 0 auto -180px;
  height: 34px;
  background:
    radial-gradient(circle, #f4fdfd 15px, transparent 16px) 0 0 / 60px 34px,
    radial-gradient(circle, #d8f4f7 11px, transparent 12px) 24px 3px / 45px 34px,
    radial-gradient(circle, #b9e9f0 12px, transparent 13px) 9px 2px / 20px 34px;
  animation: drift 18s linear infinite;
}

.water i {
  position: absolute;
  top: 100%;
  aspect-ratio: 1;
  border: 1.5px solid #ffffff90;
  border-radius: 50%;
  background: radial-gradient(circle at 32% 30%, #ffffffc0 8%, #ffffff14 24%);
  animation: rise 4s ease-in infinite paused;
}

.soaking .water i { animation-play-state: running }

.duck {
  position: absolute;
  bottom: calc(100% - 10px);
  left: calc(50% - var(--stage-width) * 0.48);
  z-index: 1;
  width: max(2.6rem, var(--stage-width) * 0.1);
  animation: bob 2.6s ease-in-out infinite alternate;
}

@keyframes gust { from { translate: -100% } to { translate: 460% } }
@keyframes drift { to { translate: 180px } }
@keyframes rise { to { translate: 20px -100cqh; opacity: 0.2 } }
@keyframes bob { from { rotate: -6deg } to { rotate: 5deg; translate: 0 4px } }

@media (prefers-reduced-motion: reduce) {
  .weather *, .water::after { animation: none; transition: none }
}

@media (width >= 68rem) and (height < 46rem) {
  .side { gap: 0.5rem }
  .tool { grid-auto-flow: column; align-items: center; gap: 0.4rem; padding-block: 0.5rem }
  .tool svg { width: 1.75rem; height: 1.75rem }
}

/* On a smaller screen the controls are one column, which scrolls while the finger stays in view. */

@media (width < 68rem), (orientation: portrait) {
  .bathroom {
    display: flex;
    flex-direction: column;
    gap: 0.5rem;
    min-height: 100dvh;
    padding-block: 0.4rem 1rem;
    --stage-width: min(100cqw, 100cqh * 232 / 256);
  }

  .side { display: contents }
  .side > :is(header, section, .why) { margin-inline: 0.5rem }
  .side > header { order: -1 }
  .side > :is(section, .big.why) { background: #ffffff0a }
  .side > section { padding: 0.55rem; gap: 0.45rem }
  .side > :is(.inside, .tones, .big.why) { order: 1 }
  .side > .gallery { min-height: 0 }
  .side h1 { font-size: 1.4rem }
  .tools { grid-template-columns: repeat(4, 1fr); gap: 0.35rem }
  .tool { padding-block: 0.4rem 0.3rem; font-size: 0.8rem }
  .tool svg { width: 1.6rem; height: 1.6rem }
  .hint, .option, .wetness { font-size: 0.8rem }
  .options { gap: 0.35rem }
  .pegging .option { flex-direction: column; gap: 0.1rem; line-height: 1.2; text-align: center; white-space: normal }
  .pegging .option:last-child { width: 4.6rem }
  .big { min-height: 2.75rem }
  .side > .bath { grid-template-columns: 1fr 1fr auto }
  .wetness { grid-column: auto; grid-template-columns: 7em; text-align: center }
  .slice { max-width: 26rem; justify-self: center }
  .toasts { --toasts-inset: 0.5rem auto auto 0.5rem }
}

@media (orientation: portrait) {
  .scene { position: sticky; top: 0; z-index: 3; height: min(56svh, 100vw * 256 / 232) }
  .side > header p { display: none }
  :root { scroll-padding-top: 58svh }
}

@media (width < 68rem) and (orientation: landscape) {
  .bathroom { padding-left: calc(100% - 21rem) }
  .scene { position: fixed; inset: 0 21rem 0 0 }
}
