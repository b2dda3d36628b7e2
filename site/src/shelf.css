h2 { margin-block-start: 0.6rem; font-size: 1.25rem }

nav, .today { display: grid; grid-template-columns: 1fr 1fr; gap: 0.5rem }

a, .carry-on div {
  display: flex;
  gap: 0.65rem;
  align-items: center;
  padding: 0.55rem 0.7rem;
  border: 1px solid var(--rule);
  border-radius: var(--radius);
  background: var(--sheet);
  color: inherit;
  line-height: 1.25;
  text-decoration: none;
  transition: border-color 0.15s, translate 0.15s;
}

a:hover, .carry-on div:has(a:hover) { border-color: var(--primary); translate: 0 -1px }
a.next { border-color: var(--primary); background: var(--primary); color: var(--primary-foreground) }

.token {
  display: grid;
  flex: none;
  place-content: center;
  width: 1.9rem;
  height: 1.9rem;
  border-radius: 50%;
  background: var(--lamp);
  color: var(--foreground);
  font-weight: 700;
  line-height: 1;
  text-align: center;
}

.token.done { background: #3c8a45; color: white }
.token.days { width: 2.8rem; height: 2.8rem; border-radius: 8px; background: #17331f; color: #ffeb8a; font-size: 1.15rem }
.token small { color: inherit; font-size: 0.68rem; font-weight: 400 }

.words, .state, .run { display: grid }
.words small, .state small, .run small { color: var(--muted-foreground) }
.state small { display: flex; gap: 0.25rem; align-items: center }

.today { grid-template-columns: minmax(12.5rem, 1fr) 1fr }
.run { align-content: center; padding-inline-start: 0.3rem; line-height: 1.25 }

.carry-on { grid-template-columns: repeat(auto-fill, minmax(14rem, 1fr)) }

/* A button can't be inside a link, so here the card is drawn round the two. */
.carry-on div { gap: 0.25rem; padding: 0; padding-inline-end: 0.5rem }
.carry-on a { flex: 1; border: none; background: none; translate: none }

.books a { gap: 0.4rem }
