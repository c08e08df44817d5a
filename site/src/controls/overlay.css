.place, .tag { position: absolute; white-space: nowrap; }

/* The surface takes the pointer, so that a drag can start on a name. The keyboard still works. */
.place {
  translate: -50% -15%;
  pointer-events: none;
  font: 600 1.3em/1 var(--font-sans);
  font-variant-caps: all-small-caps;
  letter-spacing: 0.085em;
  color: #f3e7d3;
  background: none;
  text-shadow: 0 0 3px #000, 0 1px 2px #000, 0 0 10px #000;
}

.place em { font-style: normal; color: #ff8f80; }

/* A tap just off a label's round corner goes through to the wire. */
.tag { translate: -50% 0; pointer-events: none; }
.tag > * { pointer-events: auto; }
.tag.chosen { z-index: 1; }

/* labels.stet finds room for the buttons by these sizes, and by the map's font size. */
.orders { position: absolute; left: 50%; top: 50%; translate: -50% -50%; display: grid; gap: 4px; }
.orders button { width: 84px; height: 26px; min-height: 0; padding: 0; font-size: 13px; }
.orders.for-touch button { height: 36px; font-size: 14px; }

.reading {
  display: flex;
  align-items: center;
  gap: 0.3em;
  min-height: 0;
  padding: 0.1em 0.55em;
  border: 1px solid var(--edge);
  border-radius: 1em;
  font-size: 1em;
  white-space: nowrap;
  font-variant-numeric: tabular-nums;
  color: var(--frost);
  background: #070d1fc4;
  cursor: pointer;

  /* A marker brings some of the line into view too. */
  scroll-margin: 80px 120px;
}

.reading b { color: white; }
.reading.open { border: 1px dashed var(--frost); color: white; }
.reading.worn { border-color: var(--gold); color: var(--gold); box-shadow: 0 0 12px var(--gold-glow); }
.reading.over { background: var(--alarm); color: white; }
.reading:hover, .chosen .reading { border-color: white; }
