.slip {
  display: flex;
  flex-wrap: wrap;
  align-items: baseline;
  justify-content: center;
  gap: 0 0.9em;
  max-width: none;
  margin: 0;
  padding: 0.3em 0.4em;
  background: var(--card);
  color: var(--cream);
  font-size: clamp(0.8rem, 1.6vw, 1.2rem);
  font-variant-numeric: tabular-nums;
}
.slip strong, .slip b { font-size: 1.15em }
.slip span { color: var(--sage) }
.slip .spoiled { color: #ffab8f; font-weight: 600 }
