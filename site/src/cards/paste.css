.paste { width: min(44rem, 100vw - 2rem); max-width: none }
form { max-width: none }
textarea { min-height: 10rem; max-height: 40vh }
.problems, .joins { display: grid; gap: 0.2rem }
.joins { max-height: 8rem; overflow-y: auto }
