.explorer { display: grid; grid-template-columns: minmax(0, 1fr) 21rem; gap: 1rem; }
.tried b { color: var(--foreground); white-space: nowrap; }

@media (max-width: 56rem) {
  .explorer { grid-template-columns: minmax(0, 1fr); }
}
