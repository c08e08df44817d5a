.shift-dialog { width: min(31rem, 100vw - 1.5rem); max-width: none; border: 1px solid var(--edge); }
.shift-dialog h2 { font: 600 1.5rem/1.3 var(--font-title); color: var(--cream); }
.shift-dialog p, .shift-dialog dl, .shift-dialog dd { margin: 0; }
.shift-dialog header { display: flex; align-items: start; justify-content: space-between; gap: 0.5rem; }
.shift-dialog hgroup p, .shift-dialog small, .shift-dialog dt { color: var(--slate); }
.shift-dialog .speech { font: italic 1.05rem/1.45 var(--font-title); }

.choices { display: grid; gap: 0.4rem; }

.choice {
  display: flex;
  align-items: center;
  gap: 0.8rem;
  padding: 0.55rem 0.8rem;
  border: 1px solid var(--faint-edge);
  border-radius: 8px;
  text-align: start;
  background: var(--recess);
  cursor: pointer;
}

.choice:hover { border-color: var(--gold); background: var(--gold-wash); }
.numeral { display: grid; place-items: center; flex: 0 0 1.6rem; font: 600 1.3rem/1 var(--font-title); color: var(--gold); }
.about { display: grid; flex: 1; }
.about span { white-space: nowrap; }
.best { display: grid; justify-items: end; gap: 0.15rem; white-space: nowrap; }

.terms { display: grid; grid-template-columns: auto 1fr; align-items: baseline; gap: 0.45rem 1rem; }

/* A long report scrolls, and its buttons stay in view. */
.report[open] { display: flex; flex-direction: column; gap: 0.5rem; overflow: hidden; }
.report .pages { min-height: 0; overflow-y: auto; }
.report footer { display: flex; flex-wrap: wrap; justify-content: center; gap: 0.5rem; margin: 0; padding-top: 1rem; border-top: 1px solid var(--edge); }
