.past { opacity: 0.55 }
.shadow { fill: var(--shadow) }
.ear { fill: #f5b9b0; stroke: #4d6b2a; stroke-width: 5 }
.eye { fill: white; stroke: #1b2a1c; stroke-width: 1.5 }
.pupil { fill: #1b2a1c }
.nose { fill: #f58f9b; stroke: #1b2a1c; stroke-width: 1.5 }
