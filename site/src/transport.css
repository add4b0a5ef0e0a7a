.transport { display: flex; flex-wrap: wrap; align-items: center; gap: 0.5rem }
.play { min-width: 8rem; min-height: 2.75rem; border-radius: 2rem; font-size: 1rem; box-shadow: 0 0 1.5rem #ffc85740 }
select { width: auto }
.volume { flex: 1 1 4rem; max-width: 8rem; display: flex; align-items: center; gap: 0.4rem; margin-inline-start: auto; color: var(--muted-foreground) }
.volume input { width: 0; flex: 1 }
