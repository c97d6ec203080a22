/* The height is the same with or without a button, so the board doesn't jump under the pointer. */
.banner {
  display: flex;
  flex-wrap: wrap;
  align-items: center;
  gap: 0.5rem 0.75rem;
  min-height: 3.4rem;
  padding: 0.5rem 1rem;
  border-radius: 12px;
  background: var(--selected);
}

.urgent { background: var(--destructive-soft) }
.urgent strong { color: var(--destructive) }
p { flex: 1 1 16rem; max-width: none; margin: 0 }
.damaged { flex: 0 1 auto; padding-block: 0.4rem; font-weight: 600 }
