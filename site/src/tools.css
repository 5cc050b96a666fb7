.toolbar { display: grid; grid-template-columns: repeat(3, 1fr); gap: 0.5rem }
.toolbar .primary { grid-column: 1 / -1 }
.segmented { display: flex; box-sizing: border-box; width: 100% }
.segmented > * { flex: auto }
