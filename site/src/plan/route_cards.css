.routes { display: grid; grid-template-columns: repeat(auto-fit, minmax(14rem, 1fr)); gap: 0.75rem; }

.route {
  display: flex;
  flex-direction: column;
  align-items: stretch;
  justify-content: start;
  gap: 0.2rem;
  padding: 1rem;
  border: 1px solid var(--border);
  border-radius: 0.75rem;
  background: var(--card);
  text-align: start;
}

.route:hover { border-color: var(--primary); }
.route[aria-pressed="true"] { border-color: var(--primary); box-shadow: 0 0 0 1px var(--primary); }

.name { display: flex; justify-content: space-between; align-items: start; gap: 0.5rem; }
.name b { overflow-wrap: anywhere; }
.verdict { margin-top: 0.4rem; font-size: 1.35rem; font-weight: 650; }
.caveat { color: var(--muted-foreground); }
progress { width: 100%; margin-top: 0.4rem; }
