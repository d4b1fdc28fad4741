.foreseen { animation: appear 0.35s }
.foreseen rect { stroke-width: 2.5; stroke-dasharray: 9 12; opacity: 0.75 }
.likeness { opacity: var(--ghost-opacity, 0.14) }

.target { color: var(--yellow); opacity: 0.5; cursor: pointer }
.target:hover { opacity: 1 }
.target rect { stroke: none; pointer-events: all }

@media (forced-colors: active) {
  .foreseen rect { stroke-width: 5; opacity: 1 }
}
