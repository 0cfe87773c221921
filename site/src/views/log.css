.night { display: grid; }
.ut { color: var(--muted-foreground); font-weight: 400; }
.comparison { display: grid; overflow-wrap: anywhere; }
.note { color: var(--muted-foreground); font-style: italic; }
.reading:not(.muted) { font-weight: 600; }
.standing { color: var(--muted-foreground); }
[data-standing="Outburst"] { color: var(--outburst); font-weight: 600; }
[data-standing="Unconfirmed"] { color: var(--foreground); }
