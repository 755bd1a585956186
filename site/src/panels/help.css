header { display: flex; align-items: center; justify-content: space-between }
h2, h3, p { margin: 0 }
