.log-dialog { width: min(52rem, 100vw - 2rem); max-width: none; }
form { max-width: none; }
.choose { margin-inline-end: auto; }

textarea {
  field-sizing: fixed;
  height: min(18rem, 36dvh);
  font: 0.8rem/1.5 var(--mono);
}
