#round { text-align: center }
strong { color: var(--saffron) }
.at-stake { color: var(--chili) }
