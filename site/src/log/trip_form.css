.heading { display: grid; grid-template-columns: 1fr 1fr; gap: 0.75rem; }
.heading label, .heading input, .heading select { width: 100%; min-width: 0; }
.segmented { grid-column: 1 / -1; display: flex; width: 100%; }
.segmented button { flex: 1; }
