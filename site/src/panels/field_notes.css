aside { display: flex; flex-direction: column; gap: 0.5rem; padding: 0.9rem 1rem; border-radius: 14px; background: var(--paper); }
header { display: flex; align-items: center; justify-content: space-between; }
h2 { margin: 0; font-size: 1.4rem; }
p { margin: 0; font-size: 0.8rem; }

.leaf {
  display: grid;
  flex: 1;
  grid-template-columns: repeat(auto-fit, minmax(min(18rem, 100%), 1fr));
  align-content: start;
  gap: 0.75rem 1.5rem;
  margin: 0;
  padding: 0;
}

.leaf:has(:global(figure)) { align-content: space-around; }
