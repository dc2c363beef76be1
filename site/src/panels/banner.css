.banner {
  position: absolute;
  inset: 0.5rem 0.5rem auto;
  display: flex;
  justify-content: center;
  pointer-events: none;
}

p { margin: 0 }

.hint, .tools {
  border-radius: 1.25rem;
  background: color-mix(in srgb, var(--paper) 90%, transparent);
  box-shadow: 0 2px 10px #0002;
}

.hint { padding: 0.4rem 1rem; text-align: center }
.tools { display: flex; align-items: center; gap: 0.4rem; padding: 0.25rem 0.3rem 0.25rem 1rem; pointer-events: auto }
.tools p { margin-right: 0.4rem }
.tools button { border-radius: 1rem }

@media (max-width: 760px) {
  .banner { font-size: 0.8rem }
}
