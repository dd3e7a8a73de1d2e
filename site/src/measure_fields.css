.email { color: var(--foreground); overflow-wrap: anywhere }
input { font-size: 1.25rem }
