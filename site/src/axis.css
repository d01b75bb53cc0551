.time-axis { position: relative; height: 1.5rem; color: var(--muted-foreground); font-size: 0.8rem; }
.time-axis span { position: absolute; top: 0.3rem; translate: -50%; }
