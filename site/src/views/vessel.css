.tank { cursor: pointer; outline: none; transition: opacity 0.2s; }
.tank:hover .rim { stroke: var(--foreground); stroke-width: 1.5; }
.tank:is(.chosen, :focus-visible) .rim { stroke: var(--foreground); stroke-width: 2.5; }

.label { fill: var(--muted); }
.rim { fill: none; stroke: var(--input); stroke-width: 0.75; }
p { overflow: hidden; line-height: 17px; text-overflow: ellipsis; white-space: nowrap; }
.name { font-size: 13px; font-weight: 600; color: var(--foreground); }
.summary { font-size: 11px; color: var(--muted-foreground); }

:is(.passed, .kept, .returned) rect { stroke: #ffffff66; stroke-width: 0.5; }
.note, .sum { dominant-baseline: central; fill: white; }
.note { font-size: 10px; }
.sum { font-size: 12px; font-weight: 600; text-anchor: end; }
.passed rect { fill: var(--water); }
.kept rect { fill: var(--silt); }
.kept text { fill: #382704; }
.returned rect { fill: var(--breach); }

.failed .label { fill: var(--destructive-soft); }
.failed :is(.name, .summary) { color: var(--destructive); }
.failed .name { text-decoration: line-through; }
.tank.failed .rim { stroke: var(--destructive); stroke-dasharray: 5 3; }

.warning-flag rect { fill: var(--breach); }
.warning-flag text { font-size: 10px; font-weight: 600; text-anchor: middle; fill: white; }

.aside:not(:hover, :focus-visible) { opacity: 0.4; }
