.verdict {
  --tone: var(--free);
  display: flex;
  grid-area: verdict;
  flex-wrap: wrap;
  align-items: center;
  gap: 0.5rem 0.875rem;
  padding: 0.75rem 1rem;
  border-bottom: 1px solid var(--border);
  background: linear-gradient(90deg, color-mix(in srgb, var(--tone) 16%, transparent), transparent);
}

.spilled { --tone: var(--bad) }
.needed { --tone: var(--cut) }
.snug { --tone: var(--good) }

.sign { color: var(--tone); font-size: 1.5rem }
.words { flex: 1 1 16rem; min-width: 0; overflow-wrap: anywhere }
.headline { display: flex; flex-wrap: wrap; align-items: baseline; gap: 0 0.75rem }
h2 { margin: 0; font-size: 1.15rem }
p { margin: 0.125rem 0 0 }
.pins { color: var(--pinned); font-size: 0.85rem }
.trimmed { font-size: 0.85rem }
.remedy { display: flex; align-items: center; gap: 0.5rem; max-width: 23rem }
