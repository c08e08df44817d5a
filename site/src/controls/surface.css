.surface { position: absolute; inset: 0; touch-action: none; }
.surface.over-place { cursor: crosshair; }

/* On a phone a drag scrolls the map, and a bypass is strung with two taps. */
@media (max-width: 860px) {
  .surface { touch-action: manipulation; }
}
