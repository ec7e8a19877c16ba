dialog { width: min(36rem, 100vw - 20px); max-width: none; color: var(--ink); background: #161d26 }
dialog > header { display: flex; align-items: center; justify-content: space-between }
dialog h2 { margin: 0; font: 700 1.15rem var(--font-label); text-transform: uppercase }

.tally { margin: 0 0 12px; color: var(--dim-ink) }
.jobs { display: grid; grid-template-columns: repeat(8, 1fr); gap: 6px }

.job {
  display: grid;
  place-content: center;
  gap: 3px;
  height: 54px;
  padding: 0;
  border-radius: 6px;
  font: 700 1rem / 1 var(--font-label);
  text-align: center;
  background: #252f3a;
}

.job:hover { background: #34414f }
.job.done { color: var(--lamp); background: #14302a }
.job[aria-current="true"] { box-shadow: inset 0 0 0 2px var(--ink) }
.job small { font: 0.7rem / 1 var(--font-sans); color: var(--dim-ink) }
.job .stars { font-size: 0.7rem }

@media (width < 700px) {
  .jobs { grid-template-columns: repeat(5, 1fr) }
  .job { height: 46px }
}
