hgroup { display: grid; gap: 0.1rem; padding-top: 1rem; border-top: 1px solid var(--rule) }
hgroup h2 { margin: 0; font-size: 1.5rem; font-weight: 400 }
.place { margin: 0; color: var(--gold); font-size: 0.75rem; letter-spacing: 0.14em; text-transform: uppercase }
.advice { min-height: 2.7em; margin: 0; color: var(--faded); font-size: 1rem; font-style: italic; line-height: 1.35 }

.wide-sheet { width: 52rem }
.tray { display: grid; grid-template-columns: repeat(auto-fill, minmax(8.5rem, 1fr)); gap: 0.5rem }
.tray .slot { display: flex; flex-direction: column; gap: 0.25rem; height: auto; padding: 0.7rem 0.2rem; border-radius: 0.8rem }
.tray [aria-current="true"] { border-color: var(--gold); background: #e2bd7418 }
.plan { display: grid; place-items: center; width: 6.5rem; height: 6.5rem }
.moon { width: 3rem; height: 3rem; color: var(--gold); stroke-width: 1 }
