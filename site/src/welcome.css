.welcome {
  display: grid;
  grid-template-columns: repeat(auto-fit, minmax(min(100%, 22rem), 1fr));
  align-items: center;
  align-content: center;
  gap: 2rem 4rem;
  max-width: 64rem;
  min-height: 100dvh;
  margin-inline: auto;
  padding: 2rem 1.25rem;
}

h1 { font-size: clamp(2.25rem, 5vw, 3.25rem); line-height: 1.08 }
h1 em { display: block; color: var(--primary-text) }
.lead { font-size: 1.1rem }

.bubbles { display: grid; gap: 0.6rem; max-width: 24rem; margin-block: 0.75rem }
.bubbles p { padding: 0.7rem 1.1rem; border-radius: 1.1rem }
.bubbles p:first-child { justify-self: start; border-end-start-radius: 0.2rem; background: var(--first-voice) }
.bubbles p:last-child { justify-self: end; border-end-end-radius: 0.2rem; background: var(--second-voice) }
.bubbles q { display: block; font: 1.2rem var(--font-heading) }
