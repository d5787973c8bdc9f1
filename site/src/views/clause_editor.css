.editor {
  display: grid;
  gap: 0.75rem;
  margin: 0;
  padding: 0.75rem;
  border-top: 1px solid var(--border);
}

.pair { display: grid; grid-template-columns: 1fr 1fr; gap: 0.75rem }
.pair input { width: 100% }
input:invalid { border-color: var(--bad); outline-color: var(--bad) }

.choices {
  display: grid;
  grid-template-columns: 1fr 1fr;
  gap: 0.25rem 0.75rem;
  margin: 0;
  padding: 0;
  border: 0;
}

.choices legend { margin-bottom: 0.375rem; padding: 0; font-size: inherit; font-weight: 500 }
