.lists { display: flex; flex-direction: column; height: 32rem; }
.tabs { flex: none; padding-inline: 0.9rem; }
.page { flex: 1; min-height: 0; margin: 0; padding: 0; overflow-y: auto; outline-offset: -2px; }
.count { padding: 0 0.4rem; border-radius: 1rem; background: var(--desk); font-size: 0.85rem; }

@media (min-width: 1060px) {
  .lists { flex: 1; height: auto; min-height: 0; }
}
