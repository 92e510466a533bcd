@import "stet/look";
@palette { color: #35b6c0 }

:root {
  --radius: 12px;
  --font-heading: "Iowan Old Style", Palatino, Georgia, serif;
  --glass: rgb(3 20 30 / 0.72);
  --ink: #eaf6f4;
  --faint-ink: #a9c9cc;
}

/* A finger may scroll, but not zoom: the water takes every touch, so no pinch could zoom out again. */
*, ::backdrop { touch-action: pan-x pan-y; }

html, body { height: 100%; overflow: hidden; background: #05222e; }
main { color: var(--ink); user-select: none; }
canvas { position: fixed; inset: 0; width: 100%; height: 100%; touch-action: none; cursor: crosshair; }
canvas:focus-visible { outline: none; }
.aim { display: none; position: fixed; width: 22px; height: 22px; border: 2px solid white; border-radius: 50%; translate: -50% -50%; pointer-events: none; }
canvas:focus-visible + .aim { display: block; }
.no-gpu { position: fixed; inset: 45% 1rem auto; text-align: center; }

.help { background: #07222d; --gap: 0.7rem; }

/* The help's key to the rings. src/picture/marks.stet draws the real ones. */
.rings { display: grid; gap: 6px; padding: 0; }
.rings li { display: flex; align-items: center; gap: 12px; margin: 0; }
.rings li::before { content: ""; flex: none; box-sizing: border-box; width: 24px; height: 24px; border: var(--ring); border-radius: 50%; }
.rings .reach { --ring: 1.5px dashed #ffce7c; }
.rings .mark { --ring: 4px solid #b6ff1a; }
.rings .look-alike { --ring: 3px solid #8fe3ff; }
.rings .switch { --ring: 1px solid var(--coat); }
.rings .followed { --ring: 3px solid white; }
.rings .hand { --ring: 2px solid white; }
.rings .hand::before { scale: 0.6; }

/* The coats. src/picture/fish.stet has the same colors. */
.coat-coral { --coat: #ff4f38; --pattern: repeating-linear-gradient(90deg, #0000 0 6px, #fff3e4 0 9px); }
.coat-gold { --coat: #ffc61f; --pattern: repeating-linear-gradient(90deg, #0000 0 4px, #5a3208 0 6px); }
.coat-azure { --coat: #1f8fff; --pattern: linear-gradient(#0000 38%, #a8fbff 0 62%, #0000 0); }
.coat-violet { --coat: #c04cf5; --pattern: repeating-linear-gradient(55deg, #0000 0 4px, #ffd0f4 0 5.5px); }
.coat-pearl { --coat: #f2f5e8; --pattern: repeating-linear-gradient(#0000 0 3.5px, #2c3a44 0 5px); }
.swatch { flex: none; width: 24px; height: 13px; border-radius: 50%; background: var(--pattern) var(--coat); }

/* The toolbar. The water between its trays can still be touched. */
.toolbar { position: fixed; inset: auto 0.5rem 0.75rem; display: grid; gap: 6px; pointer-events: none; }
.hint { justify-self: center; margin: 0; padding: 2px 12px; border-radius: 12px; background: var(--glass); font-size: 0.8rem; text-align: center; }
.trays { display: flex; flex-wrap: wrap; justify-content: center; gap: 6px; }
.tray { display: flex; gap: 2px; padding: 4px; border-radius: 16px; background: var(--glass); pointer-events: auto; }
.tray button { color: var(--ink); }
.tray button[aria-pressed="true"] { color: #04222b; background: #bff0ea; }
.tray button.small[aria-pressed="true"] { color: var(--ink); background: #27606c; }
.chosen { display: flex; align-items: center; gap: 6px; margin: 0; padding-inline: 10px 4px; font-size: 0.8rem; }

/* The cards only show things, so a touch goes through them to the water, except on a fold's button. */
.cards { position: fixed; inset: 0.6rem 0.6rem auto; display: flex; align-items: start; justify-content: space-between; gap: 4px; pointer-events: none; }
.glass { display: grid; gap: 7px; width: 17rem; padding: 12px 14px; border-radius: 16px; background: var(--glass); font-size: 0.8rem; }
.glass p { margin: 0; line-height: 1.35; }
.glass header { display: flex; align-items: center; justify-content: space-between; }
.glass .fold { flex: none; width: 40px; height: 36px; min-height: 0; margin: -9px -12px -9px 0; color: var(--ink); pointer-events: auto; }
.panel h1 { margin: 0; font-size: 1.35rem; font-weight: 500; font-style: italic; line-height: 1.1; }
.story { min-height: 2.7em; }
.figures { display: flex; justify-content: space-between; color: var(--faint-ink); font-size: 0.75rem; font-variant-numeric: tabular-nums; }
.figures b { color: var(--ink); }
.shoals { width: 100%; height: 30px; }
.shoals rect { fill: var(--coat); }
.history { width: 100%; height: 32px; border-radius: 4px; background: rgb(255 255 255 / 0.06); }
.history polyline { fill: none; stroke: currentColor; stroke-width: 1.5px; stroke-linecap: round; vector-effect: non-scaling-stroke; }
.fear { color: #ffa184; }
.sorted { color: #8ff0de; }

/* A row of the record. Each figure has the color of its share of the bar. */
.outcomes { display: grid; grid-template: "label bar" "figures figures" / 4.4rem 1fr; align-items: center; font-size: 0.75rem; line-height: 1.35; }
.outcomes .figures { grid-area: figures; }
.shares { grid-area: bar; display: flex; height: 9px; }
.shares div { background: currentColor; }
.eaten { color: #ff8a80; }
.got-away { color: #ffe08a; }
.lost-track { color: #8fe3ff; }
.latest { font-size: 0.75rem; }

.portrait h2 { display: flex; align-items: center; gap: 8px; margin: 0; font-size: 0.95rem; font-weight: 500; white-space: nowrap; }
.risk { display: grid; grid-template-columns: 2.2rem 1fr 2.4rem; align-items: center; }
.risk b { text-align: end; }
.bar { display: flex; height: 9px; }
.bar span { background: currentColor; }
.legend { color: var(--faint-ink); font-size: 0.75rem; }
.too-few { color: #9cc8ff; }
.standing-out { color: #ffce7c; }

@media (max-width: 700px), (max-height: 500px) {
  .cards { top: 4px; }
  .toolbar { bottom: 4px; }
  .glass { gap: 4px; padding: 8px 12px; }
  .panel h1 { font-size: 1.05rem; }
  .story { min-height: 0; }
  .shoals { height: 16px; }
  .history { display: none; }
  .panel { width: 21.5rem; }
  .outcomes { grid-template: "label figures" "bar bar" 4px / 5rem 1fr; }
  .shares { height: 4px; }
}

/* A phone on its side has no room for one card above the other. */
@media (max-width: 500px), (max-width: 700px) and (orientation: portrait) {
  .cards { flex-direction: column; align-items: stretch; }
  .glass, .panel { width: auto; }
}

@media (max-width: 700px) {
  .toolbar, .trays { gap: 3px; }
  .tray { gap: 0; padding: 2px; }
  .tray button { padding-inline: 7px; }
  .tray button.icon { width: 32px; min-width: 0; }
  .tray button:not(.icon) svg { display: none; }
}

/* This keeps the tools to one line on a narrow phone, though a touch screen's buttons are larger. */
@media (max-width: 380px) {
  .toolbar { inset-inline: 2px; }
  .tray button:not(.small, .icon) { padding-inline: 5px; font-size: 0.875rem; }
}
