input[type=search] { width: 100%; max-width: 24rem }
.cards { display: grid; grid-template-columns: repeat(auto-fill, minmax(min(19rem, 100%), 1fr)); gap: 1rem; max-width: none; padding: 0; list-style: none }
