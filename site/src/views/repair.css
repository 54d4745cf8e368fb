progress { width: 100% }

.caution {
  padding-inline-start: 0.6rem;
  border-inline-start: 3px solid light-dark(#d9a514, #fadb4e);
  font-size: 0.9rem;
}

.caution.outage { border-color: var(--destructive) }
.outage button { color: var(--destructive) }

/* With no racks in the plan, hundreds of devices may be named as not known, which would hide the steps. */
@media screen {
  .caution.long { max-height: 4.5lh; overflow-y: auto }
}

.doubtful ul {
  display: flex;
  flex-wrap: wrap;
  justify-content: center;
  gap: 0.25rem 1.25rem;
  margin: 0;
  padding: 0;
  list-style: none;
  font-size: 1rem;
  color: var(--primary-text);
}

.unaccounted ul { margin: 0; padding: 0; list-style: none; color: var(--primary-text) }
