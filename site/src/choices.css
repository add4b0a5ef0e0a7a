.menus { display: grid; grid-template-columns: repeat(2, minmax(0, 1fr)); gap: 0.5rem 0.75rem }
select { width: 100%; min-width: 0; text-overflow: ellipsis }
.story { grid-column: 1 / -1 }
