.fields { display: grid; grid-template-columns: repeat(auto-fit, minmax(9.5rem, 1fr)); gap: 0.6rem }
.fields label, .on-the-day { margin: 0 }
.on-the-day { align-self: start }
.fields input { min-width: 0 }
.answer { display: grid; gap: 0.85rem }
p { margin: 0 }
