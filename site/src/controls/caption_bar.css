.caption {
  grid-area: stage;
  place-self: end center;
  z-index: 2;
  margin: 0.6rem;
  padding: 0.4rem 1.1rem;
  border: 1px solid #ffffff26;
  border-radius: 1.2rem;
  text-align: center;
  background: #070d1fdd;
  pointer-events: none;
}

.tone-good { border-color: var(--good); color: #c9f7d9; }
.tone-bad { border-color: var(--bad); color: var(--bad-text); }

@media (max-width: 860px) {
  .caption { grid-area: caption; place-self: stretch; min-height: 4rem; align-content: center; }
}
