ul { margin: 0; padding: 0; list-style: none }
li { display: flex; align-items: center; gap: 0.4rem; margin: 0 }
p { margin: 0; font-size: 0.8rem }

.counts { display: flex; flex-wrap: wrap; gap: 0 0.75rem; margin-inline-start: auto }

/* These are the key to the marks on the sheet. */
.counts :is(.new, .resized)::before { content: ""; width: 0.55rem; height: 0.55rem; background: var(--changed) }
.counts .new::before { border-radius: 50% }

.changed { margin-bottom: 0.875rem; font-size: 0.8rem; overflow-wrap: anywhere }
.changed h3 { margin: 0 0 0.25rem; font-size: inherit }
.changed li { padding-block: 0.125rem }
.changed button { min-width: 0; text-align: start; white-space: normal }
