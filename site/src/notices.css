.example {
  display: flex;
  flex-wrap: wrap;
  justify-content: space-between;
  align-items: center;
  gap: 0.5rem 1rem;
  padding: 0.5rem 0.5rem 0.5rem 1rem;
  border-radius: 0.75rem;
  background: color-mix(in srgb, var(--amber) 22%, var(--background));
}

.example p { flex: 1 1 18rem; margin: 0; }
.example button { color: #2b2000; background: var(--amber); }
