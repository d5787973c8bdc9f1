.customer-dialog { width: min(44rem, 100vw - 1.5rem); max-width: none }
h2 { overflow-wrap: anywhere; outline: none }
h3 { margin: 0; font-size: 0.875rem }

.fields {
  display: grid;
  grid-template-columns: repeat(auto-fill, minmax(min(11rem, 45%), 1fr));
  gap: 0.75rem;
}

.fields input { width: 100% }
input:user-invalid { border-color: var(--bad); outline-color: var(--bad) }

.steps { display: grid; gap: 0.5rem; justify-items: start }
.steps p { margin: 0 }
.step { display: flex; flex-wrap: wrap; gap: 0.5rem; align-items: center; width: 100% }
.step select { flex: 1 1 11rem; width: auto }
.step input { width: 4.25rem }

.preview {
  display: grid;
  gap: 0.5rem;
  padding: 0.75rem;
  border: 1px solid var(--border);
  border-radius: var(--radius);
}

.remove { margin-inline-end: auto }
