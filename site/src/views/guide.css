.guide { width: 38rem }
h2 { margin: 0; font-size: 1.6rem; color: var(--gold); outline: none }
h3 { margin: 16px 0 0; font-size: 1.15rem }
p { margin: 4px 0 10px }
.pig { margin: 14px 0 4px }
.pig b { color: var(--gold) }
