.tower { flex: 1; display: flex; flex-direction: column; min-width: 0 }

/* Both captions have one height, which keeps the two spirals level. */
.caption { display: flex; align-items: center; gap: 0.6rem; height: 3rem }
.caption button { flex: none }
.caption p { display: grid; min-width: 0 }
.caption strong { color: var(--voice); overflow: hidden; text-overflow: ellipsis; white-space: nowrap }
