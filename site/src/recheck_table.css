.recheck { padding-block: 0.4rem }
.recheck :global(input.length) { width: 5.5rem; height: 1.9rem; min-height: 0; font-size: 1rem }
.verdict { display: inline-block; min-width: 6rem; color: var(--verdict) }

@media print {
  .recheck :global(input.length) { width: 5.5rem; height: 2.1rem; border: 1px solid black; border-radius: 2px }
  .verdict { min-width: 0 }

  /* The old and the new shim may each name a stand-in, which mustn't push the table off the paper. */
  .panel.recheck :global(td:is(:nth-child(4), :nth-child(6))) { white-space: normal }
}
