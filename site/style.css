@import "stet/look";
@import "./styles/board.css";
@import "./styles/bench.css";
@import "./styles/dialogs.css";

@palette { color: #3ddc97; gray: cool }

:root {
  --wall: #0d1218;
  --ink: #e9eef3;
  --dim-ink: #9aa8b6;
  --lamp: #5cf2a5;
  --alarm: #ff8f8f;
  --probe: #ffd98a;
  --caution: #ffb833;
  --font-label: ui-monospace, "SF Mono", "Cascadia Mono", Menlo, Consolas, "DejaVu Sans Mono", monospace;
}

body {
  color: var(--ink);
  background: radial-gradient(ellipse 70% 60% at 50% 48%, #1c2733, var(--wall)) fixed var(--wall);
}

/* Each left-hand panel has a color, which its cables carry wherever they go. */
.from-0 { --hue: #ff8a65 }
.from-1 { --hue: #ffd54f }
.from-2 { --hue: #4fc3f7 }
.from-3 { --hue: #ce93f8 }
.unknown { --hue: #566472 }

.emblem { width: 0.9em; height: 0.9em; fill: currentColor }

.room {
  display: flex;
  flex-direction: column;
  gap: 14px;
  max-width: 1240px;
  min-height: 100dvh;
  margin: 0 auto;
  padding: 12px 24px;
  background: none;
}

.top { display: flex; align-items: center; gap: 8px }
.top hgroup { display: block; margin-right: auto }
.top h1 { margin: 0; font: 700 1.15rem / 1.2 var(--font-label); letter-spacing: 0.04em; text-transform: uppercase }
.top hgroup p { margin: 0; color: var(--dim-ink); font-size: 0.85rem; line-height: 1.3 }
.top button { white-space: nowrap }

.meter { display: flex; gap: 18px; margin: 0; padding: 7px 14px; border-radius: 8px; background: #070a0e; box-shadow: 0 1px #ffffff1a }
.meter div { display: flex; align-items: baseline; gap: 7px }
.meter dt { color: var(--dim-ink); font-size: 0.8rem; font-weight: 400 }
.meter dd { margin: 0; font: 700 1.05rem var(--font-label) }
.meter .pay { color: var(--lamp); animation: debit 0.8s }

.damage { display: flex; align-items: center; justify-content: space-between; margin: 0; padding-block: 4px }
.damage p { margin: 0 }

@keyframes debit { from { color: var(--probe) } }

@media (width < 700px) {
  .room { gap: 8px; padding: 8px 5px }
  .top { flex-wrap: wrap; gap: 6px 4px }
  .top hgroup { flex-basis: 100%; text-align: center }
  .top h1 { font-size: 1rem }
  .top hgroup p { font-size: 0.75rem }
  .top .ghost { padding-inline: 9px }
  .meter { gap: 12px; margin-right: auto; padding-inline: 10px }
}

@media (width < 900px) and (height < 700px) {
  .top hgroup p { display: none }
}
