header { display: flex; flex-wrap: wrap; justify-content: space-between; align-items: center; gap: 0.5rem }
select { width: auto }
h3 { color: var(--voice); overflow-wrap: anywhere }
strong { color: var(--pace) }

/* A lit row is nearly the color of a button, so this one has an outline. */
.choose { border: 1px solid #6f74b3 }

@media (max-width: 40rem) {
  .hear { height: auto; white-space: normal; text-align: start }
}
