ul { margin: 0; padding: 0; list-style: none }
li { display: flex; align-items: center; gap: 0.4rem; margin: 0 }
p { margin: 0; font-size: 0.8rem }

/* Each count is over its word, with room for 1,000, so that no count can change the bar's layout. */
.counts { display: flex; gap: 0.625rem; margin-inline-start: auto; font-size: 0.75rem; line-height: 1.05 }
.counts li { display: block; min-width: 3rem; text-align: center }
.counts b { display: flex; align-items: center; justify-content: center; gap: 0.25rem }

/* These are the key to the marks on the sheet. */
.counts :is(.new, .resized) b::before { content: ""; width: 0.55rem; height: 0.55rem; background: var(--changed) }
.counts .new b::before { border-radius: 50% }

.changed { margin-bottom: 0.875rem; font-size: 0.8rem; overflow-wrap: anywhere }
.changed h3 { margin: 0 0 0.25rem; font-size: inherit }
.changed li { padding-block: 0.125rem }
.changed button { min-width: 0; text-align: start; white-space: normal }
