/* This is the same rectangle that scene/camera.stet fits the map into. */
.map {
  position: absolute;
  inset: 0;
  margin: auto;
  width: min(100cqw, 140cqh);
  height: min(100cqh, 100cqw / 1.4);
  font-size: clamp(10px, min(1.1cqw, 1.54cqh), 15px);
  user-select: none;
}
