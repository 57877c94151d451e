/* Narrow. A fifth column would otherwise squeeze the names to a few letters on a phone. */
@media (max-width: 700px) {
  .has-catches :global(th), .has-catches :global(td) { padding-inline: 0.2rem; }
}
