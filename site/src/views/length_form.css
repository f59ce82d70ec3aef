form { display: flex; flex-flow: row wrap; align-items: end; gap: 0.6rem }
label { flex: 99 1 14rem; min-width: 0 }
.primary { flex-grow: 1 }
.input, .primary { align-self: end; height: 2.9rem }
input { min-width: 0; font-size: 1.3rem }
.suffix { white-space: nowrap }
p { flex-basis: 100%; margin: 0 }

.practice-gauge {
  display: flex;
  align-items: center;
  gap: 0.5rem;
  padding: 0.4rem 0.6rem;
  border: 1px dashed var(--warning-mark);
  background: var(--warning-soft);
  font-size: 0.9rem;
}

.practice-gauge button { flex: none; margin-inline-start: auto }
