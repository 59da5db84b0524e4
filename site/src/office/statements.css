h3 { margin-block: 1.5rem 0.5rem }
.returns { columns: 16rem; margin: 0; padding: 0; list-style: none; font-size: 0.9rem }
.returns li { margin: 0; padding-block: 0.1rem; break-inside: avoid }
