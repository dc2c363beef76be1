.transport {
  display: flex;
  align-items: center;
  gap: 0.35rem;
  width: min(100%, 42rem);
  margin-inline: auto;
  padding: 0 0.75rem 0.6rem;
  color: #fffdf7;
  background: none;
}

button { color: inherit }
.play { border: 0; border-radius: 50%; background: #fffdf7; color: #23381f }
input { flex: 1; min-width: 0; margin-inline: 0.4rem; accent-color: #ffc531 }
.count { min-width: 4.2em; text-align: right; white-space: nowrap; font-variant-numeric: tabular-nums }
.speed { width: 2.6rem; padding-inline: 0 }
