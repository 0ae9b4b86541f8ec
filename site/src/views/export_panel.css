.segmented { display: flex; width: 100% }
.segmented button { flex: 1 }

/* The exported drawing has its own colors, so the screen behind it is white in dark mode too. */
.phone {
  padding: 0.5rem 0 1rem;
  border: 5px solid var(--ink);
  border-radius: 1.5rem;
  background: white;
  color: #666;
  font-size: 0.75rem;
  text-align: center;
}

.phone img { display: block; width: 376px; max-width: 100%; max-height: 576px; margin: 0.5rem auto 0 }
