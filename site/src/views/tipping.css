h2 + p { margin-top: -0.75rem }
.tips { display: grid; gap: 0.6rem; margin: 0; padding: 0 }
.tips li { display: flex; align-items: baseline; gap: 0.6rem; margin: 0 }
