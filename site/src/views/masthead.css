header { display: flex; align-items: center; gap: 2px; padding: 10px 0 10px 2.2% }
h1 { margin: 0; font-size: 1.75rem; color: var(--gold); white-space: nowrap }
.wood-number { margin: 6px auto 0 14px; color: var(--muted-foreground); white-space: nowrap }

@media (max-width: 1000px) {
  button { width: 36px; padding: 0 }
  button span { display: none }
}

@media (max-width: 600px) {
  header { gap: 0; padding: 4px 0 4px 3.2% }
  h1 { flex: 1; font-size: 1.15rem; white-space: normal }
  .wood-number { display: none }
}
