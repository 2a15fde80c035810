.throw-out, .leave-alone { align-self: start }
.throw-out { border-top: 0.25rem solid var(--destructive) }
.leave-alone { border-top: 0.25rem solid var(--success) }
.done :global(.drawing) { opacity: 0.35 }
.done :global(h3) { color: var(--muted-foreground); text-decoration: line-through }
