.circuits { display: flex; flex-wrap: wrap; align-items: center; gap: 0.3rem }
.circuits button { padding-inline: 0.5rem }
.circuits [aria-pressed="true"] { background: var(--studied); color: #06131c }
