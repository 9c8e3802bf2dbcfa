.settings { display: grid; grid-template-columns: repeat(6, minmax(0, 1fr)); gap: 0.625rem 0.5rem }
label { grid-column: span 2; color: var(--muted-foreground); font-size: 0.8rem }
.half { grid-column: span 3 }
.whole { grid-column: span 6 }
input[inputmode], select { width: 100%; min-width: 0; color: var(--foreground) }
