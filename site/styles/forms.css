dialog h2 { font-size: 1.2rem }
dialog footer { flex-wrap: wrap }
.fields { display: grid; grid-template-columns: repeat(2, minmax(0, 1fr)); align-items: start; gap: 0.8rem }
