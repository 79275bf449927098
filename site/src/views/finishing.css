blockquote {
  padding: 0;
  border: 0;
  margin: 0;
  font: italic 1.15rem / 1.5 var(--font-heading);
  color: var(--foreground);
  white-space: pre-wrap;
  overflow-wrap: anywhere;
}

.takeaway > button { align-self: start; justify-self: start }
