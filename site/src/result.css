.stars { color: #a99f8b; font-size: 0.85rem; line-height: 1; white-space: nowrap }
.earned { color: #eba10e }

.result { display: flex; flex-direction: column; gap: 10px; margin-block: auto; text-align: center }
.result .stars { font-size: 3.2rem }
.result .earned { display: inline-block; animation: pop 0.4s backwards }
.result .earned:nth-child(2) { animation-delay: 0.2s }
.result .earned:nth-child(3) { animation-delay: 0.4s }
.result button { min-height: 42px }
.result button:not(.primary) { border: 1px solid var(--rule); background: white }

h3 { font: 700 1.7rem var(--font-heading) }
dl { display: flex; justify-content: space-around; margin: 6px 0; padding: 12px 0; border-block: 1px solid var(--rule) }
dl div { display: block }
dt { color: var(--muted-foreground); font-size: 0.8rem }
dd { margin: 0; font-size: 1.25rem; font-weight: 700 }

@keyframes pop {
  from { scale: 0 }
  70% { scale: 1.25 }
}

@media (prefers-reduced-motion: reduce) {
  .result .earned { animation: none }
}

@media (forced-colors: active) {
  .stars { color: inherit }
}
