.menus { display: grid; grid-template-columns: repeat(2, minmax(0, 1fr)) 5.5rem; gap: 0.5rem 0.75rem }
select, input { width: 100%; min-width: 0; text-overflow: ellipsis }
.story { grid-column: 1 / -1; min-height: 2lh }

@media (max-width: 36rem) {
  label:nth-child(1) { grid-column: 1 / -1 }
  label:nth-child(2) { grid-column: span 2 }
}
