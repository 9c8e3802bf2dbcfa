.top-bar {
  display: flex;
  align-items: center;
  gap: 0.625rem;
  height: var(--bar-height);
  padding: 0 1rem;
  border-bottom: 1px solid var(--border);
}

.top-bar h1 { margin: 0; font-size: 1.2rem }
.top-bar p { margin: 0 }
.logo { color: var(--free); font-size: 1.3rem }
.tools { display: flex; gap: 0.25rem; margin-inline-start: auto }
