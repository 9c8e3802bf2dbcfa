.list-editor { display: flex; flex-direction: column; gap: 0.5rem; height: 100% }
.buttons { display: flex; justify-content: space-between }

.field {
  container-type: size;
  flex: 1;
  min-height: 6rem;
  --code-min-height: calc(100cqh - 2px);
  --code-max-height: calc(100cqh - 2px);
}

p { margin: 0; font-size: 0.78rem; line-height: 1.6 }
code { white-space: nowrap }

.left-out, .ignored {
  flex: none;
  max-height: 8rem;
  margin: 0;
  padding: 0.5rem 0.625rem;
  overflow: auto;
  border-radius: var(--radius);
  background: color-mix(in srgb, var(--bad) 12%, transparent);
  font-size: 0.8rem;
  list-style: none;
  overflow-wrap: anywhere;
}

.left-out b { color: var(--bad) }
.ignored { max-height: 4rem; background: color-mix(in srgb, currentColor 7%, transparent) }
