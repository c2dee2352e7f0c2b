p { margin: 0 0 6px }

.routes li { justify-content: space-between }
.routes li:hover, .routes li:focus { color: var(--primary-text) }
.routes b { white-space: nowrap }
