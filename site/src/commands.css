.help { width: min(40rem, 100vw - 1.5rem); max-width: none }
header { display: flex; align-items: center; justify-content: space-between }
ul { display: grid; gap: 0.4rem; margin: 0 0 1rem; padding-inline-start: 1.1rem; list-style: disc }
li { margin: 0 }

@media (min-width: 640px) {
  .help :global(dl.shortcuts) { display: grid; grid-template-columns: 1fr 1fr; gap: 0.3rem 2rem }
}
