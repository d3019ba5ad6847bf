.tools { display: grid; gap: 0.4rem }
.tool { justify-content: start; gap: 0.75rem; height: auto; padding: 0.4rem 0.7rem; font-size: 1rem; text-align: start }
.tool small { display: block; color: var(--faint); font-size: 0.8rem; font-weight: normal }
.picture { display: grid; place-items: center; width: 2.75rem; height: 2.75rem; font-size: 1.5rem }
.picture svg { width: 100%; height: 100% }

@media (width < 62rem), (height < 47rem) {
  .tools { grid-template-columns: repeat(4, minmax(0, 1fr)); gap: 0.25rem }
  .tool { flex-direction: column; gap: 0; padding: 0.2rem 0 0.4rem; font-size: 0.85rem }
  .tool small { display: none }
}
