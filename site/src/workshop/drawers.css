.parts { max-height: 22rem; font-size: 0.82rem }
.parts button { padding-inline: 0.3rem }
.parts :global(:is(td, th)) { height: 2rem; padding: 0.1rem 0.35rem; background: var(--card); font-size: 0.82rem }
