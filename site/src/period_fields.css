.fields { display: flex; align-items: center; gap: 0.5rem 0.75rem }
label { flex: 1; display: flex; align-items: center; gap: 0.5rem; min-width: 0 }
input { width: 100%; min-width: 0 }

/* Room is kept for a refusal, so that leaving a field doesn't move what's being clicked. */
p { min-height: 2lh; margin: 0.4rem 0 0; overflow-wrap: anywhere }

@media (max-width: 36rem) {
  .fields { align-items: end }
  label { display: grid; gap: 0.25rem }
  p { min-height: 3lh }
}
