.export { width: min(54rem, 100vw - 2rem); max-width: none; --code-max-height: 52dvh; }
footer { justify-content: end; }
