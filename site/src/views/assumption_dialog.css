.assumption-dialog { width: min(34rem, 100vw - 2rem); max-width: none; }
form { max-width: none; }
.field { display: grid; grid-template-columns: minmax(0, 1fr); gap: 0.4rem; }
.pair { display: grid; grid-template-columns: repeat(2, minmax(0, 1fr)); gap: 1rem 0.75rem; }
.pair :is(input, select) { width: 100%; min-width: 0; }
