header { display: flex; align-items: center; justify-content: space-between }
h2 { margin: 0; font-size: 1.5rem }
ol { display: grid; gap: 0.6rem; padding-left: 1.25rem }
li { margin: 0 }
