.crowd { display: grid; gap: 0.35rem; width: 100%; --figure: var(--primary-text) }
.too-small { --figure: light-dark(#a8500a, #f0a860) }

.caption { display: flex; gap: 1rem; justify-content: space-between; max-width: none; margin: 0 }
.caption span { overflow-wrap: anywhere }
.caption strong { color: var(--figure); white-space: nowrap }

.figures { display: flex; flex-wrap: wrap; gap: 4px; align-items: end }
.figures svg { width: 1.05rem; height: 1.26rem }
.person { fill: var(--figure); opacity: 0.85 }
.vacancy { fill: none; stroke: var(--muted-foreground); stroke-dasharray: 2 2 }
.more { color: var(--muted-foreground); font-size: 0.85rem; line-height: 1.2 }
