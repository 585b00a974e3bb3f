table { display: table; width: 100%; max-width: 48rem; border-collapse: separate; border-spacing: 4px; table-layout: fixed }
tr, th, td { border: 0 }
th, td { padding: 0.75rem 0; text-align: center }
th { font-size: 0.75rem }
th small { display: block; font-size: inherit; font-weight: 400 }
thead td { width: 2.25rem }

tbody td { border-radius: 0.5rem; background: color-mix(in srgb, var(--primary) var(--heat), var(--muted)); font-weight: 600 }
.heat-0 { --heat: 0%; color: var(--muted-foreground); font-weight: 400 }
.heat-1 { --heat: 15% }
.heat-2 { --heat: 32% }
.heat-3 { --heat: 55% }
.heat-4 { --heat: 100%; color: var(--primary-foreground) }
