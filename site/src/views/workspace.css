.workspace { display: flex; flex-direction: column; height: calc(100dvh - 3.25rem) }

.sides { flex: none; gap: 0 }
.sides :global([role=tab]) { flex: 1; justify-content: center }

.stacked { position: relative; flex: 1; margin: 0; padding: 0 }
.stacked > div { position: absolute; inset: 0; overflow: auto }
.away { visibility: hidden }
