/* They're one row, so that they take little of the room between the spiral and the desk. */
.tools { display: flex; margin-inline: -0.75rem }
.tools button {
  flex: auto;
  flex-direction: column;
  justify-content: start;
  gap: 0.15rem;
  padding: 0.25rem 0.15rem;
  font-size: min(0.85rem, 3.2vw);
  white-space: normal;
}
.tools :global(svg) { width: 1.1rem; height: 1.1rem }
