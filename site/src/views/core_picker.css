.picker { max-width: 30rem; margin: 3rem auto }
