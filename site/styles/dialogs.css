dialog { width: min(36rem, 100vw - 20px); max-width: none; color: var(--ink); background: #161d26 }
dialog > header { display: flex; align-items: center; justify-content: space-between }
dialog h2 { margin: 0; font: 700 1.15rem var(--font-label); text-transform: uppercase }
dialog[role="alertdialog"] h2 { margin-bottom: 1rem }

.tally { margin: 0 0 12px; color: var(--dim-ink) }
.jobs { display: grid; grid-template-columns: repeat(8, 1fr); gap: 6px }

.job {
  display: grid;
  place-content: center;
  gap: 3px;
  height: 54px;
  padding: 0;
  border-radius: 6px;
  font: 700 1rem / 1 var(--font-label);
  text-align: center;
  background: #252f3a;
}

.job:hover { background: #34414f }
.job.done { color: var(--lamp); background: #14302a }
.job[aria-current="true"] { box-shadow: inset 0 0 0 2px var(--ink) }
.job small { font: 0.7rem / 1 var(--font-sans); color: var(--dim-ink) }
.job .power-off { font-size: 0.65rem; color: var(--caution); white-space: nowrap }
.job:has(.power-off) { gap: 2px }
.job .stars { font-size: 0.7rem }

@media (width < 700px) {
  .jobs { grid-template-columns: repeat(5, 1fr) }
  .job { height: 46px }
}

.help ul { display: grid; gap: 8px; margin: 16px 0 4px; padding-left: 1.1em; color: #c3cdd7 }
.help li { margin: 0 }
.help strong { color: var(--ink) }

.example {
  display: flex;
  justify-content: space-evenly;
  margin: 0;
  padding: 12px 4px;
  border-radius: 8px;
  text-align: center;
  color: var(--dim-ink);
  background: #0b0f14;
}

.example .emblem { color: var(--hue) }
.example b { display: block; font: 700 1.7rem var(--font-label); letter-spacing: 0.12em; color: #6c7986 }
.example mark { padding: 0; color: var(--hue); background: none }
