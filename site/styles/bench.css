.bench {
  display: flex;
  align-items: center;
  gap: 10px 20px;
  min-height: 76px;
  padding: 10px 18px;
  border: 1px solid #ffffff14;
  border-radius: 12px;
  background: #161d26;
}

.advice { flex: 1 }
.advice p { margin: 0; font-size: 1.1rem; font-weight: 600 }
.advice small { display: block; color: var(--dim-ink); font-size: 0.9rem }
.advice .fault { color: var(--alarm) }
.advice .clash { color: var(--caution) }

.tools { display: flex; align-items: center; gap: 8px }
.tools button { min-height: 44px }

@media (width < 700px) {
  .bench { flex-direction: column; align-items: stretch; padding: 10px 12px }
  .advice { min-height: 5em }
  .advice p { font-size: 0.95rem; line-height: 1.3 }
  .advice small { font-size: 0.8rem; line-height: 1.3 }
  .tools button { flex: 1 }
}

/* The power switch leaves less room, and the board shouldn't move because of it. So two lines of
   advice fit the bench, and the three tools stay in one row. */
@media (width >= 700px) {
  .bench:has(.power) { padding-block: 6px }
  .bench:has(.power) .advice p { line-height: 1.15 }
}

@media (width < 1000px) {
  .tools:has(.power) { gap: 5px }
  .tools:has(.power) button { flex: auto; padding-inline: 8px; font-size: 0.8rem }
  .tools:has(.power) svg { display: none }
}

.probe { color: var(--probe); border-color: #ffd98a55; background: #ffd98a14 }
.probe[aria-pressed="true"] { color: #241a03; background: var(--probe) }
.advice .probing { color: var(--probe) }

.receipt { border-color: #5cf2a555; background: #12241f; animation: arrive 0.6s }
.receipt p { color: var(--lamp) }
.receipt .stars { font-size: 1.7rem }

.stars { display: inline-flex; justify-content: center; gap: 0.1em; color: #4b5866 }
.stars svg { width: 1em; height: 1em }
.stars .earned { color: var(--probe); fill: currentColor }

@keyframes arrive { from { opacity: 0 } }

@media (width < 700px) {
  .receipt { gap: 4px; text-align: center }
  .receipt .advice { min-height: 3.1em }
  .receipt .stars { font-size: 1.4rem }
}
