.rows { max-height: min(18rem, 35dvh); margin-inline: 0; padding-inline: 0.75rem; border: 1px solid var(--border); border-radius: var(--radius); overflow-wrap: anywhere }
