/* A menu moves to a line of its own if there's no room for its longest built-in choice. */
.menus { display: flex; flex-wrap: wrap; gap: 0.5rem 0.75rem }
label { min-width: 0 }
.menus > :nth-child(1) { flex: 1 1 13.5rem }
.menus > :nth-child(2) { flex: 1 1 19.5rem }
select, input { width: 100%; min-width: 0; text-overflow: ellipsis }

.adjustments { flex: 100%; display: flex; flex-wrap: wrap; align-items: start; gap: 0.5rem 0.75rem }
.adjustments label { width: 6.25rem }
.story { flex: 1 1 16rem; align-self: center; margin: 0 }
