.chosen { flex: 1; display: flex; align-items: center; gap: 0.6rem; }
.chosen span { flex: 1; }
.add { display: flex; flex-wrap: wrap; gap: 0.4rem; }
.add button { height: auto; max-width: 100%; white-space: normal; text-align: start; }
.add .ghost { border: 1px dashed var(--border); font-weight: 400; }
