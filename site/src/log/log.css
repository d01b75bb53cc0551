h1 { margin: 0; font-size: 1.15rem; }
.weather { display: inline-flex; align-items: center; gap: 0.4rem; }
.missed, .gave-up { color: var(--late); font-weight: 600; }

/* On a phone the table squeezes a button that stands alone in its cell. */
.buttons { display: inline-flex; }
