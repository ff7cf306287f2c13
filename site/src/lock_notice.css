/* The notice has no use for the empty button that lock_notice.stet gives it, or for that button's key. */
:global(.toast button:empty), :global(.toast button:empty + kbd) { display: none }
