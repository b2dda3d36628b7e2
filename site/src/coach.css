/* It's below the diary, so that the rows don't jump when it comes and goes. */
.coach:has(p) {
  position: sticky;
  bottom: 0.5rem;
  z-index: 2;
  display: flex;
  gap: 0.75rem;
  align-items: center;
  padding: 0.7rem 0.9rem;
  border: 1px solid var(--lamp-edge);
  border-radius: var(--radius);
  background: var(--sheet);
  box-shadow: 0 6px 18px -8px rgb(40 30 0 / 0.4);
}

.coach:focus { outline: none }
.coach p { flex: 1 }
.coach button, .coach a { flex: none }

.coach.solved { gap: 0.5rem; border-color: var(--primary); animation: arrive 0.5s ease-out }
.solved b { display: block; font-family: var(--font-heading); font-size: 1.35rem; line-height: 1.2 }

@keyframes arrive {
  from { opacity: 0; translate: 0 0.75rem }
}

/* Where it's narrow, the words take the whole width, so that the card leaves a row in view. */
@container (max-width: 30rem) {
  .coach:has(p) { flex-wrap: wrap; gap: 0.3rem 0.5rem; justify-content: end; padding: 0.45rem 0.7rem; font-size: 0.85rem; line-height: 1.3 }
  .coach p { flex-basis: 100% }
}
