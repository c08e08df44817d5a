@import "stet/look";

@palette { color: #ffc93c; gray: cool }

:root { --font-size: 14px; --desk-width: 310px; }

body, main { margin: 0; background: #080e20; }

main {
  display: grid;
  grid-template: "stage desk" 100dvh / minmax(0, 1fr) var(--desk-width);
}

.window { grid-area: stage; overflow: auto hidden; }
.stage { position: relative; height: 100%; container-type: size; overflow: hidden; }
canvas { position: absolute; inset: 0; width: 100%; height: 100%; }
.no-gpu { grid-area: stage; z-index: 1; place-self: center; padding: 1rem; text-align: center; background: #080e20; }

dialog, .toast, .floating-panel { background: #151f3d; }
.toasts { --toasts-inset: auto 0.6rem 0.6rem auto; width: 290px; font-size: 0.8rem; }

/* Toasts lie above any dialog, so a cascade's would cover its own report, or the help. */
:root:has(.shift-dialog, .help) .toasts { visibility: hidden; }

/* With the desk beside the map, toasts lie in a row over the mountains in the north. */
@media (width > 860px) {
  .toasts {
    --toasts-inset: 0 auto auto 0.6rem;
    display: flex;
    align-items: start;
    justify-content: end;
    gap: 0.4rem;
    width: calc(100vw - var(--desk-width) - 1.2rem);
    max-width: none;
    pointer-events: none;
  }

  .toast { padding-block: 0.3rem; pointer-events: auto; }
}

/* The map would be too small to touch if it fitted a phone, so there it scrolls sideways. */
@media (max-width: 860px) {
  main { grid-template: "stage" 500px "caption" auto "desk" auto / minmax(0, 1fr); }

  /* It starts at the east end, where the crew's first job is. */
  .window { direction: rtl; }
  .stage { min-width: 700px; direction: ltr; }

  /* Three toasts would hide a shift's card. The newest comes first. */
  .toast ~ .toast { display: none; }
}
