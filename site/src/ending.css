.ending {
  display: grid;
  gap: 0.7rem;
  padding: 1rem;
  border-radius: var(--radius);
  background: color-mix(in srgb, var(--april) 24%, var(--paper));
  color: var(--ink);
  animation: rise 0.4s ease-out;
}

h2, p { margin: 0 }
h2 { font-family: var(--font-heading); font-size: 1.4rem; outline: none }
p { font-size: 0.95rem; line-height: 1.4 }
footer { display: grid; grid-template-columns: auto 1fr; gap: 0.5rem }

.timeline { display: grid; grid-template-columns: auto 1fr; align-items: center; column-gap: 0.7rem }
.timeline button { grid-row: span 2 }
.timeline input { width: 100%; margin: 0 }
.ticks { display: grid; grid-template-columns: repeat(3, 1fr); font-size: 0.8rem; text-align: center }
.ticks :first-child { text-align: left }
.ticks :last-child { text-align: right }

@keyframes rise { from { opacity: 0; translate: 0 0.5rem } }
