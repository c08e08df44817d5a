@import "stet/look";

@palette { color: #ffc93c; gray: cool }

:root {
  --font-size: 14px;
  --font-title: Georgia, serif;
  --desk-width: 310px;

  /* The palette above is worked out by the build, so it can't name this. */
  --gold: #ffc93c;
  --gold-glow: color-mix(in srgb, var(--gold) 40%, transparent);
  --gold-edge: color-mix(in srgb, var(--gold) 25.1%, transparent);
  --gold-wash: color-mix(in srgb, var(--gold) 9.41%, transparent);

  /* Titles are cream, figures are frost, and small print is slate. */
  --cream: #ffe9b8;
  --frost: #b4c6e4;
  --slate: #93a5c8;

  --night: #080e20;
  --recess: #0b1329;
  --edge: #ffffff1f;
  --faint-edge: #ffffff14;

  --good: #4ade80;
  --bad: #ff6b5c;
  --bad-text: #ffd5cf;
  --alarm: #b81d14;
}

body, main { margin: 0; background: var(--night); }

main {
  display: grid;
  grid-template: "stage desk" 100dvh / minmax(0, 1fr) var(--desk-width);
}

.window { grid-area: stage; overflow: auto hidden; }
.stage { position: relative; height: 100%; container-type: size; overflow: hidden; }
canvas { position: absolute; inset: 0; width: 100%; height: 100%; }
.no-gpu { grid-area: stage; z-index: 1; place-self: center; padding: 1rem; text-align: center; background: var(--night); }

/* These are the small headings of the desk, a briefing and a report. */
aside h2, aside dt, .terms dt, .trips h3 { font-size: 0.7rem; font-weight: 600; letter-spacing: 0.1em; text-transform: uppercase; }

dialog, .toast, .floating-panel { background: #151f3d; }
.toasts { --toasts-inset: auto 0.6rem 0.6rem auto; width: 290px; font-size: 0.8rem; }

/* Toasts lie above any dialog, so a cascade's would cover its own report, or the help. */
:root:has(.shift-dialog, .help) .toasts { visibility: hidden; }

/* With the desk beside the map, toasts lie in a row over the mountains in the north. */
@media (width > 860px) {
  .toasts {
    --toasts-inset: 0 auto auto 0.6rem;
    display: flex;
    align-items: start;
    justify-content: end;
    gap: 0.4rem;
    width: calc(100vw - var(--desk-width) - 1.2rem);
    max-width: none;
    pointer-events: none;
  }

  .toast { padding-block: 0.3rem; pointer-events: auto; }
}

/* The map would be too small to touch if it fitted a phone, so there it scrolls sideways. */
@media (max-width: 860px) {
  main { grid-template: "stage" 500px "caption" auto "desk" auto / minmax(0, 1fr); }

  /* It starts at the east end, where the crew's first job is. */
  .window { direction: rtl; }
  .stage { min-width: 700px; direction: ltr; }

  /* Three toasts would hide a shift's card. The newest comes first. */
  .toast ~ .toast { display: none; }
}
