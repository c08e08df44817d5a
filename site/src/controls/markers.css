/* These are fixed, so they stay in view while the page scrolls. */
.marker {
  position: fixed;
  top: 0.4rem;
  z-index: 3;
  display: flex;
  align-items: center;
  gap: 0.3em;
  min-height: 2.3rem;
  padding: 0 0.8em;
  border: 1px solid white;
  border-radius: 1.2rem;
  font-size: 0.85rem;
  font-variant-numeric: tabular-nums;
  color: white;
  background: var(--alarm);
  box-shadow: 0 0 14px #ff3b2f99;
  cursor: pointer;
}

.at-left { left: 0.4rem; }
.at-right { right: 0.4rem; flex-direction: row-reverse; }
.at-top, .at-bottom { left: 50%; translate: -50% 0; }
.at-bottom { top: auto; bottom: 0.4rem; }

.arrow { display: flex; }
.at-top .arrow { rotate: 90deg; }
.at-right .arrow { rotate: 180deg; }
.at-bottom .arrow { rotate: 270deg; }
