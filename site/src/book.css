.book { display: grid; grid-template-columns: minmax(0, 1fr); gap: 0.9rem; max-width: 52rem; margin-inline: auto; padding: 0.6rem 0.75rem 1.5rem }

header { display: flex; gap: 0.75rem; align-items: center }
h1 { font-size: 1.5rem; line-height: 1.2 }
h2 { font-size: 1.25rem }

.top { display: flex; flex-wrap: wrap; gap: 0.6rem 1rem; align-items: center; justify-content: space-between }

/* The counts are the key to the numbers, so they look alike. */
.counts { display: flex; flex-wrap: wrap; gap: 0.3rem; margin: 0; padding: 0; list-style: none }
.counts li { display: flex; gap: 0.25rem; align-items: center; margin: 0; padding: 0.3rem 0.5rem }

form { display: grid; grid-template-columns: auto auto; gap: 0.3rem 0.4rem; align-items: center; justify-content: start; margin: 0 }
label { display: flex; flex-direction: row; gap: 0.5rem; align-items: center; white-space: nowrap }
input { width: 5.5rem }
form p { grid-column: 1 / -1 }

.numbers { display: grid; grid-template-columns: repeat(10, minmax(0, 1fr)); gap: 0.3rem }
.numbers a { display: grid; place-content: center; place-items: center; gap: 1px; height: 3.1rem; line-height: 1.15; text-decoration: none }
.numbers a:hover { border-color: var(--primary) }
.numbers small { color: inherit; font-size: 0.72rem; white-space: nowrap }

.starred, .solved, .begun, .new { border: 1px solid var(--rule); border-radius: 8px; background: var(--sheet); color: var(--foreground) }
.starred { border-color: var(--lamp-edge); background: var(--hedge); color: #ffeb8a }
.solved { border-color: #3c8a45; background: color-mix(in srgb, #3c8a45 22%, var(--sheet)) }
.begun { border: 1px dashed var(--lamp-edge); background: var(--lamp) }
.new b { font-weight: 400 }

@media (max-width: 640px) {
  .numbers { grid-template-columns: repeat(5, minmax(0, 1fr)) }
  .counts { flex-basis: 100%; display: grid; grid-template-columns: 1fr 1fr }
}
