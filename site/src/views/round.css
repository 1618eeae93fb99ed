span { white-space: nowrap }
strong { color: var(--saffron) }
.at-stake { color: var(--chili) }
