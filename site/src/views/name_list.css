.names { display: grid; gap: 0.6rem }
ul { display: grid; gap: 0.15rem; margin: 0; padding: 0; outline: none }
ul:empty { display: none }
li, form { display: flex; flex-direction: row; align-items: center; gap: 0.5rem }
input { flex: 1; min-width: 0; width: 100% }
li input:not(:hover, :focus) { border-color: transparent; background: none; box-shadow: none }
