path { stroke: #8884; }
text { fill: var(--muted-foreground); font-size: 11px; }
