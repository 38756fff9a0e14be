ol { display: grid; gap: 0.4rem; margin: 0; padding: 0; list-style: none; counter-reset: topic }

li {
  display: flex;
  align-items: center;
  gap: 0.75rem;
  padding: 0.6rem 1rem;
  border-radius: var(--radius);
  background: var(--first-voice);
  counter-increment: topic;
}

li::before { content: counter(topic); color: var(--primary-text); font-weight: 600 }
.phrase { flex: 1 }
