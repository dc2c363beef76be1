/* Its height comes from an unseen copy of the longest hint, so the wall stays still as it changes. */
.banner {
  position: relative;
  z-index: 1;
  display: flex;
  flex: none;
  align-items: center;
  justify-content: center;
  min-height: 3.25rem;
  margin: 0.4rem 0.5rem 0;
}

.banner::before { content: attr(data-longest); visibility: hidden }

p { margin: 0 }

.hint, .tools {
  position: absolute;
  border-radius: 1.25rem;
  background: color-mix(in srgb, var(--paper) 90%, transparent);
  box-shadow: 0 2px 10px #0002;
}

.hint, .banner::before { padding: 0.4rem 1rem; text-align: center }
.tools { display: flex; align-items: center; gap: 0.4rem; padding: 0.25rem 0.3rem 0.25rem 1rem }
.tools p { margin-right: 0.4rem }
.tools button { border-radius: 1rem }

@media (max-width: 760px), (max-height: 480px) {
  .banner { font-size: 0.8rem }
}
