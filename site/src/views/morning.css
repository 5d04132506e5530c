/* The padding lines the strip up with the wood inside the map's hedge. */
.morning { display: flex; align-items: center; gap: 16px; padding: 0 3.2% 4px }

.clock { display: grid; min-width: 4.6rem; line-height: 1.1; font-variant-numeric: tabular-nums }
.clock b { font: 700 1.6rem / 1 var(--font-heading) }
small { color: var(--muted-foreground); white-space: nowrap }

.forecast { flex: 1; display: grid; gap: 4px; min-width: 0 }
ol { display: grid; grid-template-columns: repeat(3, 1fr); margin: 0; padding: 0; list-style: none }

li {
  display: flex;
  align-items: center;
  gap: 5px;
  margin: 0;
  padding-left: 5px;
  border-left: 1px solid var(--border);
  color: var(--muted-foreground);
  font-size: 0.9rem;
  white-space: nowrap;
}

li[aria-current] { color: var(--sky); font-weight: 700 }
.arrow { display: flex }
progress { width: 100%; height: 7px }

.basket { display: flex; gap: 5px }
.basket i { width: 28px; height: 28px; border: 2px dashed #55684f; border-radius: 50% }

.basket .full {
  border: 2px solid #fbf3e0;
  border-radius: 58% 42% 52% 48% / 48% 58% 42% 52%;
  background: conic-gradient(from 150deg, #63493a 60deg, #281a14 0) 0 0 / 6px 6px;
  animation: drop-in 0.5s cubic-bezier(0.3, 1.8, 0.5, 1);
}

@keyframes drop-in {
  from { scale: 0 }
}

@media (prefers-reduced-motion: reduce) {
  .basket .full { animation: none }
}

/* Where there's no room for the winds' names, the arrows stand for them. */
@container (max-width: 740px) {
  .wind-name { position: absolute; clip-path: inset(50%); width: 1px; overflow: hidden }
  li[aria-current] small { color: inherit }
}

@container (max-width: 480px) {
  .morning { gap: 8px }
  li { gap: 2px; padding-left: 2px }
  .basket { gap: 2px }
  .basket i { width: 20px; height: 20px }
}
