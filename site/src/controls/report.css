.result { display: grid; justify-items: center; gap: 0.2rem; text-align: center; }
.result h2 { margin: 0; font: 600 1.5rem/1.3 var(--font-title); color: var(--bad-text); outline: none; }
.result.won h2 { color: var(--cream); }
.result p { margin: 0; color: var(--slate); }
.result .stars { gap: 0.4rem; margin-top: 0.5rem; font-size: 2.2rem; }

.stars { display: flex; gap: 0.1rem; color: #4a5a80; }
.stars span { display: flex; }
.earned { color: var(--gold); filter: drop-shadow(0 0 0.25em var(--gold-glow)); }

.findings { display: grid; gap: 0.3rem; margin: 0; padding: 0.7rem 0.9rem; border-radius: 8px; list-style: none; background: var(--recess); }
.findings li { margin: 0; }
.word-on-best { color: var(--cream); }

.trips { display: grid; gap: 0.5rem; }
.trips h3 { margin: 0; color: var(--slate); }
.trips p { margin: 0; }
.trips ol { display: grid; gap: 0.5rem; margin: 0; padding: 0; list-style: none; }
.trips li { display: grid; grid-template-columns: 1fr auto; gap: 0 0.6rem; margin: 0; padding-left: 0.7rem; border-left: 2px solid var(--bad); }
.trips time { color: var(--slate); font-variant-numeric: tabular-nums; }
.trips li span { grid-column: span 2; font-size: 0.8rem; color: var(--frost); }
