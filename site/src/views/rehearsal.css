.caption { display: flex; align-items: baseline; gap: 0.7rem; font-weight: 600 }
.what { overflow-wrap: anywhere }

.when {
  padding: 0.1rem 0.5rem;
  border-radius: 4px;
  background: #273545;
  font-size: 0.72rem;
  letter-spacing: 0.06em;
  text-transform: uppercase;
}

.controls { display: flex; align-items: center; gap: 0.9rem }
.controls input { flex: 1; min-width: 0 }
.controls button { flex: none }
.controls .primary { min-width: 7.6rem }
