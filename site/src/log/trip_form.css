.heading { display: grid; grid-template-columns: 1fr 1fr; gap: 0.75rem; }
.heading label, .heading input, .heading select { width: 100%; min-width: 0; }
.segmented { grid-column: 1 / -1; display: flex; width: 100%; }
.segmented button { flex: 1; }
.week { display: grid; padding-top: 0.75rem; border-top: 1px solid var(--border); }
.week label { width: fit-content; min-height: 1.5rem; }
