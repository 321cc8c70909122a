form { display: grid; grid-template-columns: repeat(auto-fit, minmax(max(13.5rem, 22%), 1fr)); align-items: start; gap: 0.75rem 1rem; max-width: none }
.buttons { display: flex; flex-wrap: wrap; gap: 0.5rem; grid-column: 1 / -1 }
.alert { grid-column: 1 / -1; margin: 0 }
