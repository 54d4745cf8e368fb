progress { width: 100% }

.caution {
  padding-inline-start: 0.6rem;
  border-inline-start: 3px solid light-dark(#d9a514, #fadb4e);
  font-size: 0.9rem;
}

.caution.outage { border-color: var(--destructive) }
.outage button { color: var(--destructive) }
