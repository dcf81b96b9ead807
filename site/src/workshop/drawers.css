.parts { max-height: 22rem; font-size: 0.82rem }
.parts :global(:is(td, th)) { height: 2rem; padding: 0.1rem 0.35rem; font-size: 0.82rem }
