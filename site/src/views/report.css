#results { position: relative; grid-row: 1 / -1; min-height: 20rem }
.placings { position: absolute; inset: 0; max-height: 100%; border: 0 }
#results :global(:is(td, th)) { height: 2rem; padding-block: 0; padding-inline: 0.4rem }
#results :global(tr) { --row-background: var(--panel) }
#results :global(tr:has(.your-row)) { --row-background: #54401c; font-weight: 700 }
@media (forced-colors: active) { #results :global(tr:has(.your-row)) { outline: 2px solid; outline-offset: -2px } }
@media (pointer: coarse) { #results :global(:is(td, th)) { height: 2.75rem } }
