.editor {
  display: grid;
  grid-template-columns: repeat(auto-fit, minmax(min(19rem, 100%), 1fr));
  gap: 1.5rem;
}

.preview {
  display: grid;
  align-content: center;
  padding: 1.5rem;
  border-radius: 10px;
  background: var(--counter);
}
