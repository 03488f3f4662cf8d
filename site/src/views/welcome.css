.resume { display: grid; grid-template-columns: 3fr 2fr; gap: 0.5rem }
