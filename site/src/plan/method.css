.columns { --column-width: 15rem; --gap: 1rem; color: var(--muted-foreground); }
.columns b { color: var(--foreground); }
.borrow { margin-bottom: -0.5rem; padding-top: 0.9rem; border-top: 1px solid var(--border); }
