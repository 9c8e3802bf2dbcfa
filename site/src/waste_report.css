.sprites { color: var(--good) }
.padding { color: var(--cut) }
.gaps { color: var(--free) }

.usage { display: flex; min-width: 4.5rem; height: 0.75rem; overflow: hidden; border-radius: 3px }
.usage div { background: currentColor }
.usage .gaps { opacity: 0.45 }
