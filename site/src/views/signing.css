form { display: flex; flex-flow: row wrap; align-items: end; gap: 0.6rem }
label { flex: 1 1 14rem }
input, .primary { align-self: end; height: 2.9rem }
form p { flex-basis: 100%; margin: 0 }
