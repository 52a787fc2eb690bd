.reason { color: var(--faint) }
.reason b { color: var(--ink) }

.tangles { display: grid; gap: 0.5rem; margin: 0; padding: 0; list-style: none }

.tangles li {
  display: flex;
  flex-wrap: wrap;
  align-items: center;
  justify-content: center;
  gap: 0.3rem 1rem;
  margin: 0;
  padding: 0.6rem;
  border-radius: 10px;
  background: var(--shade);
}

.figure { --portrait: 2.4rem; position: relative; flex: none; width: 16rem; height: 16rem }
.figure > svg { width: 100%; height: 100%; stroke-linecap: round }
.met { stroke: var(--met); stroke-width: 1.3 }
.apart { stroke: var(--apart); stroke-width: 0.7; stroke-dasharray: 1.5 2.3 }
.member { position: absolute; translate: -50% -50% }

.name {
  position: absolute;
  top: calc(100% - 0.2rem);
  left: 50%;
  translate: -50% 0;
  padding: 0 0.4rem;
  border-radius: 1rem;
  background: var(--ink);
  color: var(--paper);
  font-size: 0.8rem;
  font-weight: 600;
  line-height: 1.35;
  white-space: nowrap;
}

.upper .name { top: auto; bottom: calc(100% - 0.2rem) }

.words { display: grid; flex: 1 1 12rem; gap: 0.4rem; line-height: 1.35 }
.key::before { content: ""; display: inline-block; width: 1.1rem; margin-right: 0.35rem; border-top: 3px solid var(--met); vertical-align: middle }
.key.dashed::before { border-top: 2px dashed var(--apart) }
.pair { white-space: nowrap }
