.suspects { color: var(--faint) }
.suspects.single { padding: 0.1rem 0.7rem; border-radius: 1rem; background: var(--gold); color: var(--ink); font-weight: 600 }

.link { stroke: var(--met); stroke-width: 2.8 }
.across { stroke: var(--apart); stroke-width: 1.1; stroke-dasharray: 2 4 }

.no-rings { display: flex; align-items: center; gap: 1rem; min-height: 7.1rem; color: var(--faint) }
.no-rings svg { flex: none; width: 6rem }
.no-rings circle { fill: var(--shade); stroke: var(--ink); stroke-width: 2 }
.no-rings b { color: var(--ink) }

.rings { display: flex; flex-wrap: wrap; gap: 0.5rem; margin: 0; padding: 0; list-style: none }

.rings li {
  display: grid;
  justify-items: center;
  margin: 0;
  align-content: space-between;
  padding: 0.3rem 0.4rem;
  border-radius: 10px;
  background: var(--shade);
  animation: appear 0.4s;
}

.rings small { color: var(--ink); font-size: 0.75rem; line-height: 1.2 }
.figure { --portrait: 2.75rem; position: relative; width: var(--side); height: var(--side) }
.figure > svg { width: 100%; height: 100% }
.figure > span { position: absolute; translate: -50% -50% }
