@import "stet/look";

@palette { color: #1f9fb0 }

:root {
  --radius: 14px;
  --font-sans: ui-rounded, "SF Pro Rounded", "Nunito", "Varela Round", system-ui, sans-serif;
  --font-heading: var(--font-sans);
  --deep: #082730;
  --foam: #eefafa;
  --faint: #a9ced2;
  --duck: #ffd23f;
  background: var(--deep);
}

/* The room, with the finger between two columns of controls */

.bathroom {
  position: relative;
  display: grid;
  grid-template: "left stage right" 100dvh / 19rem minmax(0, 1fr) 19rem;
  overflow: clip;
  color: var(--foam);
  background:
    radial-gradient(ellipse at 50% 35%, transparent 25%, #041920c0),
    linear-gradient(#0a2f39 3px, transparent 0) 50% 0 / 96px 96px,
    linear-gradient(90deg, #0a2f39 3px, transparent 0) 50% 0 / 96px 96px,
    #14505d;
}

.side {
  z-index: 2;
  display: flex;
  flex-direction: column;
  gap: 0.75rem;
  padding: 1rem;
  overflow-y: auto;
  scrollbar-width: thin;
}

.side.left { grid-area: left }

.side > section {
  display: grid;
  gap: 0.65rem;
  padding: 0.8rem;
  border: 1px solid #ffffff1c;
  border-radius: 20px;
  background: #06222bdd;
}

.side p { margin: 0 }
.side header { padding: 0.2rem 0.4rem }
.side h1 { margin: 0; font-size: 2.1rem; font-weight: 800 }
.side header p, .hint { color: var(--faint); font-size: 0.9rem; line-height: 1.35 }
.hint { min-height: 2.7em }

/* The stage is 232 cells wide and 256 high, and the finger's canvas covers the middle 192. */

.stage {
  position: relative;
  grid-area: stage;
  place-self: end center;
  width: min(100%, 100dvh * 232 / 256);
  aspect-ratio: 232 / 256;
  user-select: none;
  -webkit-user-select: none;
}

.stage > * { position: absolute; inset: 0; width: 100%; height: 100% }
.stage > .finger { left: calc(100% * 20 / 232); width: calc(100% * 192 / 232) }
.stage > svg { overflow: visible }
.touch { z-index: 1; touch-action: none; cursor: grab; outline: none }
.touch:active { cursor: grabbing }

.mark, .cursor {
  fill: none;
  stroke: white;
  stroke-width: 1.8;
  stroke-linecap: round;
  stroke-linejoin: round;
  filter: drop-shadow(0 0 1px #3a120c);
  pointer-events: none;
}

.touch:not(:focus-visible) .cursor { display: none }

/* Tools */

.tools { display: grid; grid-template-columns: 1fr 1fr; gap: 0.5rem }

.tool {
  display: grid;
  justify-items: center;
  justify-content: center;
  gap: 0.2rem;
  padding: 0.6rem 0 0.45rem;
  border-radius: var(--radius);
  background: #ffffff14;
  font-weight: 700;
  transition: background 0.15s;
}

.tool:hover { background: #ffffff28 }
.tool[aria-pressed="true"] { background: var(--foam); color: var(--deep) }

.tool svg {
  width: 2.4rem;
  height: 2.4rem;
  fill: none;
  stroke: currentColor;
  stroke-width: 2.2;
  stroke-linecap: round;
  stroke-linejoin: round;
}
