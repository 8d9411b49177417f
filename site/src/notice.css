.notices { grid-area: title; z-index: 1; display: grid; align-self: end; gap: 0.3rem; margin-block: -0.6rem -0.3rem }

.notices > :global(*) {
  display: flex;
  justify-content: space-between;
  align-items: center;
  gap: 0.6rem;
  margin: 0;
  padding: 0.15rem 0.3rem 0.15rem 0.8rem;
  border: 1px solid var(--gold);
  border-radius: 0.8rem;
  color: var(--ivory);
  background: #2a1a24;
  font-size: 0.9rem;
  line-height: 1.15;
}

.choice { flex: none; min-height: 2.1rem; height: 2.1rem; border-color: var(--brass) }
