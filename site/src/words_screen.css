article { align-content: start; scroll-margin-block: 5rem }
.choices { display: grid; gap: 0.4rem; min-width: 0; margin: 0; padding: 0; border: 0 }

.choice {
  display: flex;
  align-items: center;
  gap: 0.6rem;
  width: 100%;
  padding: 0.6rem 0.75rem;
  border: 1px solid var(--border);
  border-radius: var(--radius);
  cursor: pointer;
}

.choice input { flex: none; width: 18px; height: 18px; margin: 0 }
.choice.not-used { border-style: dashed; color: var(--muted-foreground) }
.choice:has(:enabled):hover { border-color: var(--primary) }
.choice:has(:disabled) { cursor: not-allowed }
.choice:has(:checked) { border-color: var(--primary); background: var(--first-voice); color: inherit }
