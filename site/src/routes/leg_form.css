.pair { display: grid; grid-template-columns: 1fr 1fr; gap: 1rem; }
.pair input, .pair select { width: 100%; min-width: 0; }
textarea { min-height: 6rem; max-height: 11rem; font-variant-numeric: tabular-nums; }
code { white-space: nowrap; }
.runs { display: flex; flex-wrap: wrap; gap: 0.3rem; max-height: 5.5rem; overflow-y: auto; }
.runs:empty { display: none; }
.modes { display: flex; width: 100%; }
.modes button { flex: 1; flex-direction: column; gap: 0.15rem; min-width: 0; height: auto; padding: 0.4rem 0; }
.answers { display: grid; gap: 0.35rem; }
.answers small + button { margin-top: 0.65rem; }
