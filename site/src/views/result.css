.result { display: grid; grid-template-columns: minmax(0, 1fr); gap: 1.25rem; padding: 1.25rem 1.5rem 3rem }
.summary { display: flex; flex-wrap: wrap; align-items: center; gap: 0.5rem }
.summary h2 { margin-inline-end: auto; font-size: 1.6rem }
