h2 { font-size: 1.7rem; outline: none }
