.holding { margin-bottom: 0.4rem; outline: none }
button, small { grid-column: 1 / -1; justify-self: start }
