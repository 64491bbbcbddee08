header {
  display: flex;
  align-items: center;
  gap: 0.25rem;
  padding: 0.45rem 0.75rem;
  border-bottom: 1px solid var(--border);
  background: var(--sidebar);
}

.title {
  flex: 1;
  min-width: 0;
  border-color: transparent;
  background: none;
  box-shadow: none;
  font-size: 1.05rem;
  font-weight: 650;
  text-overflow: ellipsis;
}

.title:hover { border-color: var(--input); }
