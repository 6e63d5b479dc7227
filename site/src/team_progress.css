ul {
  display: grid;
  grid-template-columns: repeat(auto-fill, minmax(10.5rem, 1fr));
  gap: 1rem;
  padding: 0;
}

li { display: flex; align-items: center; gap: 0.625rem; margin: 0 }
.status { font-size: 0.8125rem }
