.transport { display: flex; flex-wrap: wrap; align-items: center; gap: 0.5rem }
.play { min-width: 8.5rem; min-height: 2.75rem; border-radius: 2rem; font-size: 1rem; box-shadow: 0 0 1.5rem #ffc85740 }
select { width: auto }
