.toolbar { display: grid; grid-template-columns: 1fr repeat(3, 3rem); gap: 0.5rem }
.segmented { display: flex; box-sizing: border-box; width: 100% }
.segmented > * { flex: auto }
