.paper { flex: 1; overflow-wrap: anywhere }
label input[inputmode] { width: 6rem }
.rule { display: grid }
.rule small { color: var(--muted-foreground); font-size: 0.8125rem; line-height: 1.4 }
