@import "stet/look";

@palette { color: #ffc93c; gray: cool }

:root { --font-size: 14px; }

body, main { margin: 0; background: #080e20; }

main {
  display: grid;
  grid-template: "stage desk" 100dvh / minmax(0, 1fr) 310px;
}

.window { grid-area: stage; overflow: auto hidden; }
.stage { position: relative; height: 100%; container-type: size; overflow: hidden; }
canvas { position: absolute; inset: 0; width: 100%; height: 100%; }
.no-gpu { grid-area: stage; z-index: 1; place-self: center; padding: 1rem; text-align: center; background: #080e20; }

dialog, .toast, .floating-panel { background: #151f3d; }
.toasts { --toasts-inset: auto 0.6rem 0.6rem auto; width: 290px; font-size: 0.8rem; }

/* The map would be too small to touch if it fitted a phone, so there it scrolls sideways. */
@media (max-width: 860px) {
  main { grid-template: "stage" 500px "caption" auto "desk" auto / minmax(0, 1fr); }

  /* It starts at the east end, where the crew's first job is. */
  .window { direction: rtl; }
  .stage { min-width: 700px; direction: ltr; }
}
