.masthead { grid-column: 1 / -1; display: flex; justify-content: space-between }
