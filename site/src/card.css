a, .with-button {
  display: flex;
  gap: 0.65rem;
  align-items: center;
  padding: 0.55rem 0.7rem;
  border: 1px solid var(--rule);
  border-radius: var(--radius);
  background: var(--sheet);
  color: inherit;
  line-height: 1.25;
  text-decoration: none;
  transition: border-color 0.15s, translate 0.15s;
}

a:hover, .with-button:has(a:hover) { border-color: var(--primary); translate: 0 -1px }

/* With a button, the frame is the outer card's, and the link fills the rest of it. */
.with-button { gap: 0.25rem; padding: 0; padding-inline-end: 0.5rem }
.with-button > a { flex: 1; border: none; background: none; translate: none }

.token {
  display: grid;
  flex: none;
  place-content: center;
  width: 1.9rem;
  height: 1.9rem;
  border-radius: 50%;
  background: var(--lamp);
  color: var(--foreground);
  font-weight: 700;
  line-height: 1;
  text-align: center;
}

.token.days { width: 2.8rem; height: 2.8rem; border-radius: 8px; background: var(--hedge); color: #ffeb8a; font-size: 1.15rem }
.token small { color: inherit; font-size: 0.68rem; font-weight: 400 }
