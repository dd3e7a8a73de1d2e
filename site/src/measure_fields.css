p { overflow-wrap: anywhere }
.email { color: var(--foreground) }
input { font-size: 1.25rem }
