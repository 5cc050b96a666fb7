.brief { margin: 0.15rem 0 0; padding-left: 1.2rem; color: var(--muted-foreground); font-size: 0.85rem }
.brief li { margin: 0.1rem 0 }
.brief li::marker { color: var(--thaw) }

.help { width: min(52rem, 100vw - 1.5rem); max-width: none }
header { display: flex; align-items: center; justify-content: space-between }
h2 { margin: 0; font-family: var(--font-heading); font-size: 1.5rem }
h3 { margin: 0 0 0.75rem; font-family: var(--font-heading); font-size: 1.15rem }

.lessons { display: grid; grid-template-columns: repeat(auto-fit, minmax(8rem, 1fr)); gap: 1rem }
section .lessons { max-width: 32rem }
figure { margin: 0 }
figure svg { width: 100%; border-radius: var(--radius); background: var(--glacier-top) }
figcaption { margin-top: 0.4rem; font-size: 0.85rem; line-height: 1.35 }
strong { display: block; color: var(--ink) }
.forbidden { fill: #ffffffb0; stroke: var(--alarm); stroke-width: 10 }
