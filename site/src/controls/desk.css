aside {
  grid-area: desk;
  display: flex;
  flex-direction: column;
  gap: clamp(0.5rem, 1.5dvh, 1.1rem);
  padding: 1rem;
  overflow-y: auto;
  border-left: 1px solid var(--faint-edge);
  background: linear-gradient(#0e1630, var(--night));
  font-variant-numeric: tabular-nums;
}

header { display: grid; grid-template-columns: 1fr auto auto auto; align-items: center; row-gap: 0.2rem; }
.shifts { grid-column: span 3; }
h1 { margin: 0; font: 600 1.3rem/1.3 var(--font-title); color: var(--cream); }
p, dl, dd { margin: 0; }
section { display: grid; gap: 0.4rem; }
small, dt, h2, .clock { color: var(--slate); }

h2, .job, .island { display: flex; justify-content: space-between; align-items: center; gap: 0.5rem; }
h2 { padding-top: 0.8rem; border-top: 1px solid var(--faint-edge); }
h2 span { font-size: 0.8rem; font-weight: 400; letter-spacing: 0; text-transform: none; }

dl { display: grid; grid-template-columns: 1fr 1fr 1.3fr; }
dd { font-size: 1.5rem; font-weight: 300; }

.shift { grid-template-columns: minmax(0, 1fr); gap: 0.3rem; padding: 0.5rem 0.6rem; border: 1px solid var(--gold-edge); border-radius: 8px; }
.shift .title { display: flex; align-items: center; gap: 0.3rem; }
.shift h3 { flex: 1; margin: 0; font: 600 0.95rem/1.3 var(--font-title); color: var(--cream); }
.shift progress { width: 100%; height: 3px; }
.shift ul { margin: 0; padding: 0; font-size: 0.75rem; line-height: 1.4; }
.shift li { display: flex; align-items: center; gap: 0.4rem; margin: 0; color: var(--gold); }
.shift li span { overflow: hidden; white-space: nowrap; text-overflow: ellipsis; }
.shift li.met { color: var(--slate); }
.shift li i { display: flex; }
.shift li.met i { color: var(--good); }

.job { min-height: 2.2rem; padding: 0.3rem 0.6rem; border-radius: 6px; font-size: 0.8rem; }
button.job { color: var(--gold); background: var(--gold-wash); cursor: pointer; }
.job small { white-space: nowrap; }
.job progress { width: 5rem; }

.speech { min-height: 2.7rem; font: italic 0.95rem/1.4 var(--font-title); }

.lever { display: grid; grid-template-columns: 2.8rem minmax(0, 1fr) 5.6rem; align-items: center; align-content: center; gap: 0.4rem; height: 1.6rem; }
.figures { line-height: 0.95; text-align: right; white-space: nowrap; }
.figures small { font-size: 0.72rem; line-height: inherit; }

/* This makes room for the shift's card, so that Ingrid is in view at 1366 by 768. */
@media (width > 860px) {
  .in-shift { gap: 0.5rem; }
  .in-shift h2 { padding-top: 0.5rem; }
  .in-shift .job { min-height: 1.75rem; }
}

/* These are the colors of each station's pulses. */
.plant-dam { color: #6fd3ff; }
.plant-wind { color: #78f0a0; }
.plant-gas { color: #dd9bff; }
.plant-wood { color: #f7e27a; }
