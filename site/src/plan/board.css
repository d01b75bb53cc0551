.board {
  display: grid;
  grid-template-columns: 1fr auto;
  gap: 1.5rem 3rem;
  align-items: center;
  padding: clamp(1.25rem, 4vw, 2.25rem);
  border-radius: 1rem;
  color: #eef5f1;
  background: linear-gradient(140deg, #0d2620, #123a30);
}

.answer { display: grid; gap: 0.5rem; }
.answer p { margin: 0; }

h1 { margin: 0; font-size: 1.15rem; font-weight: 500; }

h1 strong {
  display: block;
  font-size: clamp(4.5rem, 14vw, 7rem);
  font-weight: 700;
  font-variant-numeric: tabular-nums;
  line-height: 1;
  letter-spacing: -0.03em;
  color: var(--amber);
  text-shadow: 0 0 2.5rem #ffb3004d;
}

h1 .unlit { color: #4d7468; text-shadow: none; }

.way { display: flex; flex-wrap: wrap; gap: 0.25rem 0.75rem; font-size: 1.15rem; font-weight: 600; }
.evidence, .main-risk { max-width: 34rem; color: #bcd3ca; }
.evidence b { color: #eef5f1; white-space: nowrap; }
.omission { color: var(--amber); }
.main-risk b { color: #eef5f1; }

.question { display: grid; grid-template-columns: 6rem 1fr; gap: 1rem; }
.question input, .question select { width: 100%; min-width: 0; }
.weather { grid-column: 1 / -1; display: grid; gap: 0.4rem; }
.weather > span { font-weight: 500; }
.segmented { display: flex; }
.segmented button { flex: 1; }

@media (max-width: 46rem) {
  .board { grid-template-columns: minmax(0, 1fr); }
  .segmented button { padding-inline: 0.4rem; }
}
